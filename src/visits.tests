import tasks
import server/scenarios { day, wait }
import ./helpers { log_in, refusal, summary, with_server }

with scenarios

test "a volunteer is offered only members whom they've been introduced to" {
  with_server(() => {
    cora = log_in("cora")
    (ann, bo) = (cora.enlist("ann"), cora.enlist("bo"))
    ruth = cora.add_member("Ruth", circle_limit: 1)
    expect refusal(ann.ask()) == "409 nobody_due"
    expect refusal(helpers.join("eve").ask()) == "403 volunteers_only"

    _ = cora.introduce(ruth, ann)
    expect refusal(bo.ask()) == "409 nobody_due"
    visit = ann.ask()
    expect visit.status() == 201 and visit.text_at("date") == "2027-03-02"
    expect visit.text_at("member.address") == "1 Ruth Street"
    expect ann.client.get("/visits").json_at("items.0") == visit.body
    expect bo.client.get("/visits").int_at("items.size") == 0
  })
}

test "the most overdue member comes first, measured against their own wishes" {
  with_server(() => {
    cora = log_in("cora")
    ann = cora.enlist("ann")
    _ = cora.introduce(cora.add_member("Monthly", every_days: 30), ann)
    wait(3 * day)
    for name in ["Weekly", "Weekly too"] { _ = cora.introduce(cora.add_member(name), ann) }
    _ = cora.introduce(cora.add_member("Yearly", every_days: 365), ann)
    wait(7 * day)
    offered = List.filled_by(4, _ => ann.ask().text_at("member.name"))
    expect offered == ["Weekly", "Weekly too", "Monthly", "Yearly"]
    expect refusal(ann.ask()) == "409 nobody_due"
  })
}

test "of two equally overdue members, the first added is offered, even for a later date" {
  with_server(() => {
    (cora, ann, ruth) = helpers.ann_knows_ruth()
    _ = cora.introduce(ruth, cora.enlist("bo"))
    _ = cora.introduce(cora.add_member("Sam"), ann)
    _ = cora.revise(ruth, `{"good_days":["fri"]}`)
    visit = ann.ask()
    expect visit.status() == 201 and visit.text_at("member.id") == ruth
    expect visit.text_at("date") == "2027-03-05"
  })
}

test "a visit is on the first date that suits them both, within a week" {
  with_server(() => {
    cora = log_in("cora")
    ann = cora.enlist("ann")
    _ = cora.introduce(cora.add_member("Ruth", good_days: ["wed", "sun"]), ann)
    expect refusal(ann.ask_for(["2027-03-01", "2027-03-08"])) == "409 nobody_due"
    for date in ["2027-02-28", "2027-03-09", "9999-12-31"] {
      expect refusal(ann.ask_for([date])) == "400 bad_dates"
    }

    expect ann.ask_for([]).status() == 400
    expect ann.ask_for(["2027-03-07", "2027-03-03", "2027-03-02"]).text_at("date") == "2027-03-03"
  })
}

test "a member who has paused their visits isn't offered" {
  with_server(() => {
    cora = log_in("cora")
    ruth = cora.add_member("Ruth")
    _ = cora.introduce(ruth, cora)
    _ = cora.revise(ruth, `{"is_paused":true}`)
    expect refusal(cora.ask()) == "409 nobody_due"
    _ = cora.revise(ruth, `{"is_paused":false}`)
    expect cora.ask().status() == 201
  })
}

test "of two friends who ask at once, only one gets the visit" {
  with_server(() => {
    cora = log_in("cora")
    pair = [cora.enlist("ann"), cora.enlist("bo")]
    ruth = cora.add_member("Ruth")
    for friend in pair { _ = cora.introduce(ruth, friend) }
    statuses = simulate(only: [], () => tasks.map_index(2, i => pair[i].ask().status()))
    expect statuses.sorted() == [201, 409]
  })
}

test "a retry books nothing more, and gets the same reply while nothing has changed" {
  with_server(() => {
    (cora, ann, _) = helpers.ann_knows_ruth()
    _ = cora.introduce(cora.add_member("Sam"), ann)
    first = ann.with_key().ask()
    again = ann.with_key().ask()
    expect again.status() == 201 and again.body == first.body
    expect again.text_at("member.address") == "1 Ruth Street" and again.contains("x-already-done")
    expect ann.client.get("/visits").int_at("items.size") == 1
  })
}

test "a retry shows a visit that has ended as it is now, without the address or notes" {
  with_server(() => {
    (cora, ann, ruth) = helpers.ann_knows_ruth()
    _ = cora.client.patch("/members/{ruth}", `{"notes":"Key in pot"}`)
    visit = ann.with_key().ask().text_at("id")
    status = each("canceled", "no_answer")
    _ = if status == "canceled" { cora.avoid(ruth, ann) } else { ann.report(visit, status) }

    again = ann.with_key().ask()
    expect again.status() == 201 and again.text_at("id") == visit
    expect again.text_at("status") == status
    expect not again.contains("Ruth Street") and not again.contains("Key in pot")
  })
}

test "a retry sends neither a host nor a newcomer on a joint visit that was called off" {
  with_server(() => {
    (cora, ann, ruth) = helpers.ann_knows_ruth()
    bo = cora.enlist("bo")
    visit = bo.with_key().ask().text_at("id")
    expect ann.with_key().accept(visit).contains("Ruth Street")
    _ = cora.avoid(ruth, ann)

    again = ann.with_key().accept(visit)
    expect again.status() == 200 and again.text_at("status") == "canceled"
    expect not again.contains("Ruth Street")
    expect bo.with_key().ask().text_at("status") == "canceled"
  })
}

test "a retry doesn't show a newcomer the visit that they've left, or put them back on it" {
  with_server(() => {
    (cora, ann, _) = helpers.ann_knows_ruth()
    bo = cora.enlist("bo")
    visit = ann.ask().text_at("id")
    _ = bo.with_key().ask()
    expect bo.withdraw(visit).status() == 204
    expect bo.with_key().ask().status() == 404
    expect ann.see(visit).json_at("newcomer") == "null"
  })
}

test "a retry shows nothing to someone who has lost their role" {
  with_server(() => {
    (cora, ann, ruth) = helpers.ann_knows_ruth()
    dan = helpers.join("dan")
    _ = cora.set_role(dan, "coordinator")
    expect ann.with_key().ask().contains("Ruth Street")
    expect dan.with_key().revise(ruth, `{"every_days":3}`).contains("Ruth Street")
    _ = cora.set_role(ann, "waiting")
    _ = cora.set_role(dan, "volunteer")

    expect refusal(ann.with_key().ask()) == "409 already_done"
    expect refusal(dan.with_key().revise(ruth, `{"every_days":3}`)) == "409 already_done"
  })
}

test "members are ranked by how overdue they are today, whatever the visit's date" {
  with_server(() => {
    cora = log_in("cora")
    ann = cora.enlist("ann")
    _ = cora.introduce(cora.add_member("Monthly", every_days: 30), ann)
    wait(2 * day)
    _ = cora.introduce(cora.add_member("Weekly"), ann)
    wait(day)
    _ = cora.introduce(cora.add_member("Daily", every_days: 1), ann)

    // Yesterday Monthly would have come first, and tomorrow Daily will.
    offered = List.filled_by(3, _ => ann.ask().text_at("member.name"))
    expect offered == ["Weekly", "Monthly", "Daily"]
  })
}

test "a visit is booked and reported by the congregation's own date" {
  // It's still Sunday, February 28 there.
  helpers.with_server_in("Pacific/Honolulu", () => {
    (_, ann, _) = helpers.ann_knows_ruth()
    expect refusal(ann.ask_for(["2027-03-08"])) == "400 bad_dates"
    visit = ann.ask()
    expect visit.text_at("date") == "2027-03-01"
    expect refusal(ann.report(visit.text_at("id"), "visited")) == "409 too_early"
    wait(1h)
    expect ann.report(visit.text_at("id"), "visited").status() == 200
  })
}

test "a retry is done afresh once its key is over a day old" {
  with_server(() => {
    (cora, ann, _) = helpers.ann_knows_ruth()
    _ = cora.introduce(cora.add_member("Sam"), ann)
    first = ann.with_key().ask()
    expect summary(first) == "201 planned: ann to Ruth on 2027-03-02"

    wait(23h)
    again = ann.with_key().ask()
    expect again.status() == 201 and again.body == first.body

    wait(2h)
    expect summary(ann.with_key().ask()) == "201 planned: ann to Sam on 2027-03-03"
  })
}
