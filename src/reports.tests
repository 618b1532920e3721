// Scenes of reporting a visit. warnings.tests has the reports that are only passed on.
import server/scenarios { day, wait }
import ./helpers { refusal, with_server }

with scenarios

test "a reported visit counts, and the member isn't offered again until they're due" {
  with_server(() => {
    (cora, ann, ruth) = helpers.ann_knows_ruth()
    visit = ann.ask().text_at("id")
    expect refusal(ann.report(visit, "visited")) == "409 too_early"

    wait(2 * day)
    done = ann.report_noting(visit, "visited", "We had tea.")
    expect done.text_at("status") == "visited" and not done.contains("Ruth Street")
    expect refusal(ann.report(visit, "visited")) == "409 already_reported"
    expect cora.look_up(ruth).text_at("last_visited") == "2027-03-02"
    expect cora.client.get("/members/{ruth}/visits").text_at("items.0.note") == "We had tea."
    expect ann.client.get("/visits").int_at("items.size") == 0
    expect ann.client.get("/past-visits").text_at("items.0.id") == visit

    expect refusal(ann.ask_for(["2027-03-03", "2027-03-08"])) == "409 nobody_due"
    expect ann.ask().text_at("date") == "2027-03-09"
  })
}

test "nobody sees or reports another's visit" {
  with_server(() => {
    (cora, ann, ruth) = helpers.ann_knows_ruth()
    bo = cora.enlist("bo")
    _ = cora.introduce(ruth, bo)
    visit = ann.ask_for(["2027-03-01"]).text_at("id")
    expect bo.see(visit).status() == 404
    expect bo.report(visit, "visited").status() == 404
    expect refusal(bo.client.get("/members/{ruth}/visits")) == "403 coordinators_only"
    expect ann.status_of(visit) == "planned"
  })
}

test "an unanswered door isn't a visit, and opens a follow-up" {
  with_server(() => {
    (cora, ann, ruth) = helpers.ann_knows_ruth()
    visit = ann.ask_for(["2027-03-01"]).text_at("id")
    expect ann.report(visit, "no_answer").text_at("status") == "no_answer"
    expect refusal(ann.report(visit, "visited")) == "409 already_reported"
    expect cora.look_up(ruth).json_at("last_visited") == "null"
    expect cora.open_follow_ups() == ["no_answer Ruth"]

    // She's still due, from the next day. That door has a follow-up of its own.
    again = ann.ask_for(["2027-03-01", "2027-03-02"])
    expect again.text_at("date") == "2027-03-02"
    expect ann.report(again.text_at("id"), "no_answer").status() == 200
    expect cora.open_follow_ups() == ["no_answer Ruth", "no_answer Ruth"]

    // So has a second knock for the first visit, which is only passed on.
    expect ann.report(visit, "no_answer").status() == 202
    expect cora.open_follow_ups().size == 3
  })
}

test "a visit that worried the volunteer counts, and opens a follow-up" {
  with_server(() => {
    (cora, ann, ruth) = helpers.ann_knows_ruth()
    visit = ann.ask_for(["2027-03-01"]).text_at("id")
    expect ann.report_concern(visit, "The fridge is empty.").status() == 200
    expect cora.look_up(ruth).text_at("last_visited") == "2027-03-01"
    expect cora.open_follow_ups() == ["concern Ruth"]
    expect cora.client.get("/follow-ups").text_at("items.0.visit.note") == "The fridge is empty."
  })
}

// This runs once for each crash, power loss or disk fault that could come during the report.
test "whatever fails, an unanswered door and its follow-up are saved together, and once" {
  with_server(() => {
    (cora, ann, _) = helpers.ann_knows_ruth()
    visit = ann.ask().text_at("id")
    reply = simulate(() => ann.with_key().report(visit, "no_answer"))
    is_saved = ann.status_of(visit) == "no_answer"
    if reply.end is :status(200) { expect is_saved }
    expect cora.open_follow_ups().size == if is_saved { 1 } else { 0 }

    expect ann.with_key().report(visit, "no_answer").status() == 200
    expect cora.open_follow_ups() == ["no_answer Ruth"]
  })
}

test "a visit that was made can still be reported after the member's wishes change" {
  with_server(() => {
    (cora, ann, ruth) = helpers.ann_knows_ruth()
    visit = ann.ask_for(["2027-03-01"]).text_at("id")

    // Ann goes on Monday morning, and Cora hears from Ruth before Ann has sent her report.
    wait(each(0, 1) * day)
    expect cora.revise(ruth, each(`{"is_paused":true}`, `{"good_days":["thu"]}`)).status() == 200

    expect ann.report_concern(visit, "She had fallen.").status() == 200
    expect cora.look_up(ruth).text_at("last_visited") == "2027-03-01"
    expect cora.open_follow_ups() == ["called_off Ruth", "concern Ruth"]
    expect cora.client.get("/follow-ups").text_at("items.1.visit.note") == "She had fallen."
  })
}

test "a visit that's called off before its day, in the congregation's own time, can't be reported" {
  // It's 23:00 on Sunday there, and already Monday in UTC.
  helpers.with_server_in("Pacific/Honolulu", () => {
    (cora, ann, ruth) = helpers.ann_knows_ruth()
    visit = ann.ask_for(["2027-03-01"]).text_at("id")
    is_past_midnight = each(false, true)
    if is_past_midnight { wait(1h) }
    _ = cora.revise(ruth, `{"is_paused":true}`)
    expect ann.status_of(visit) == "canceled"

    wait(day)
    reply = ann.report(visit, "visited")
    if is_past_midnight {
      expect reply.text_at("status") == "visited"
    } else {
      expect refusal(reply) == "409 canceled"
    }
  })
}

test "a knock on a canceled visit is followed up, and leaves the next visit alone" {
  with_server(() => {
    (cora, ann, _) = helpers.ann_knows_ruth()
    canceled = ann.ask().text_at("id")
    _ = ann.withdraw(canceled)
    next = ann.ask().text_at("id")
    expect ann.report(canceled, "no_answer").status() == 200
    expect cora.open_follow_ups() == ["no_answer Ruth"] and ann.status_of(next) == "planned"
  })
}

test "a late report counts, but doesn't hide a later visit" {
  with_server(() => {
    (cora, ann, ruth) = helpers.ann_knows_ruth()
    forgotten = ann.ask_for(["2027-03-01"]).text_at("id")
    wait(3 * day)
    has_gone_again = each(false, true)
    if has_gone_again {
      _ = ann.report(ann.ask_for(["2027-03-04"]).text_at("id"), "visited")
    }

    expect ann.report(forgotten, "visited").text_at("status") == "visited"
    expect cora.look_up(ruth).text_at("last_visited")
      == if has_gone_again { "2027-03-04" } else { "2027-03-01" }
  })
}

test "after a knock that came early, the member is offered from the next day" {
  with_server(() => {
    (_, ann, _) = helpers.ann_knows_ruth()
    _ = ann.report(ann.ask_for(["2027-03-03"]).text_at("id"), "no_answer")
    expect refusal(ann.ask_for(["2027-03-01"])) == "409 nobody_due"
    date = each("2027-03-02", "2027-03-03")
    expect ann.ask_for([date]).text_at("date") == date
  })
}

test "a knock that's reported late doesn't keep the member waiting another day" {
  with_server(() => {
    (_, ann, _) = helpers.ann_knows_ruth()
    visit = ann.ask_for(["2027-03-01"]).text_at("id")
    wait(day)
    _ = ann.report(visit, "no_answer")
    expect ann.ask_for(["2027-03-02"]).status() == 201
  })
}

test "a member's history has the latest visit first, and follow-ups have the oldest first" {
  with_server(() => {
    (cora, ann, ruth) = helpers.ann_knows_ruth()
    first = ann.ask_for(["2027-03-01"]).text_at("id")
    _ = ann.report(first, "no_answer")
    second = ann.ask().text_at("id")
    _ = cora.avoid(ruth, ann)

    history = cora.client.get("/members/{ruth}/visits")
    expect [history.text_at("items.0.id"), history.text_at("items.1.id")] == [second, first]
    expect cora.open_follow_ups() == ["no_answer Ruth", "called_off Ruth"]
    expect cora.client.get("/members/nobody/visits").status() == 404
  })
}

test "a report whose note is too long is refused, even if it's a warning" {
  with_server(() => {
    (cora, ann, _) = helpers.ann_knows_ruth()
    visit = ann.ask_for(["2027-03-01"]).text_at("id")
    expect ann.report_noting(visit, "no_answer", "é".repeat(2_001)).status() == 400
    expect ann.status_of(visit) == "planned" and cora.open_follow_ups().is_empty()
  })
}
