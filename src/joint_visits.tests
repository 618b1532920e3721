// Scenes of a host introducing a newcomer.
import tasks
import server/scenarios { anonymous, day, wait }
import ./helpers { JointVisit, joint_visit, refusal, with_server }

with scenarios

test "a newcomer joins the one friend's visit, and goes alone once they've been introduced" {
  with_server(() => {
    JointVisit { cora, ann, bo, ruth, visit } = joint_visit(first_to_ask: :host)
    expect ann.client.get("/visits").text_at("items.0.newcomer.name") == "bo"
    shown = bo.client.get("/visits")
    expect shown.text_at("items.0.host.name") == "ann" and not shown.contains("Ruth Street")
    expect refusal(bo.report_introducing(visit, bo)) == "403 hosts_only"
    expect refusal(ann.report_introducing(visit, cora)) == "409 not_expected"

    expect ann.report_introducing(visit, bo).json_at("was_introduced") == "true"
    expect cora.circle_of(ruth) == ["ann", "bo"]
    expect bo.client.get("/past-visits").text_at("items.0.id") == visit

    wait(day)
    alone = bo.ask()
    expect alone.text_at("host.name") == "bo" and alone.json_at("newcomer") == "null"
    expect alone.text_at("member.address") == "1 Ruth Street"

    // Ruth no longer depends on one person.
    expect refusal(cora.ask()) == "409 nobody_due"
  })
}

test "a newcomer who didn't meet the member isn't introduced" {
  with_server(() => {
    JointVisit { cora, ann, bo, ruth, visit } = joint_visit(first_to_ask: :host)
    match each(0..5) {
      0 => expect ann.report(visit, "visited").status() == 200
      1 => expect bo.report(visit, "no_answer").status() == 200
      2 => expect ann.withdraw(visit).status() == 204
      3 => expect ann.report_introducing(visit, bo, "no_answer").status() == 200
      else => {
        wait(3 * day)
        expect refusal(ann.report_introducing(visit, bo)) == "409 not_expected"
      }
    }

    expect cora.circle_of(ruth) == ["ann"]
    expect ann.see(visit).json_at("was_introduced") == "false"
  })
}

test "a place is kept for a newcomer until they withdraw" {
  with_server(() => {
    JointVisit { cora, ann, bo, ruth, visit } = joint_visit(first_to_ask: :host)
    _ = cora.revise(ruth, `{"circle_limit":2}`)
    expect refusal(cora.introduce(ruth, cora)) == "409 circle_full"
    expect bo.withdraw(visit).status() == 204
    expect ann.status_of(visit) == "planned" and bo.see(visit).status() == 404
    expect cora.introduce(ruth, cora).status() == 200
  })
}

test "a coordinator may introduce the newcomer first" {
  with_server(() => {
    JointVisit { cora, ann, bo, ruth, visit } = joint_visit(first_to_ask: :host)
    _ = cora.revise(ruth, `{"circle_limit":2}`)
    expect cora.introduce(ruth, bo).status() == 200
    expect ann.report_introducing(visit, bo).status() == 200
    expect cora.circle_of(ruth) == ["ann", "bo"]
  })
}

test "no place is kept for a newcomer who is in the circle already" {
  with_server(() => {
    JointVisit { cora, bo, ruth, .. } = joint_visit(first_to_ask: :host)
    for friend in [bo, cora] { expect cora.introduce(ruth, friend).status() == 200 }
    expect cora.circle_of(ruth) == ["ann", "bo", "cora"]
  })
}

test "a joint visit is called off if its newcomer can't join the circle" {
  with_server(() => {
    JointVisit { cora, ann, bo, ruth, visit } = joint_visit(first_to_ask: :host)
    _ = match each(0..3) {
      0 => cora.avoid(ruth, bo)
      1 => cora.revise(ruth, `{"circle_limit":1}`)
      else => cora.set_role(bo, "waiting")
    }

    expect ann.status_of(visit) == "canceled" and cora.open_follow_ups() == ["called_off Ruth"]
    expect ann.ask().status() == 201 and bo.ask().status() != 201
  })
}

test "a host can report a joint visit that was called off on its day, but it introduces nobody" {
  with_server(() => {
    (cora, ann, ruth) = helpers.ann_knows_ruth()
    bo = cora.enlist("bo")
    visit = bo.ask_for(["2027-03-01"]).text_at("id")
    _ = match each(0..4) {
      0 => bo.withdraw(visit)
      1 => cora.avoid(ruth, bo)
      2 => cora.revise(ruth, `{"circle_limit":1}`)
      else => cora.set_role(bo, "waiting")
    }

    expect refusal(ann.report_introducing(visit, bo)) == "409 not_expected"
    expect ann.report(visit, "visited").text_at("status") == "visited"
    expect cora.circle_of(ruth) == ["ann"]
  })
}

test "of two newcomers who ask at once, only one joins" {
  with_server(() => {
    (cora, ann, _) = helpers.ann_knows_ruth()
    pair = [cora.enlist("bo"), cora.enlist("cy")]
    _ = ann.ask()
    statuses = simulate(only: [], () => tasks.map_index(2, i => pair[i].ask().status()))
    expect statuses.sorted() == [201, 409]
  })
}

test "a newcomer who asks first gets a joint visit, to which the one friend is invited" {
  with_server(() => {
    (cora, ann, ruth) = helpers.ann_knows_ruth()
    bo = cora.enlist("bo")
    offer = bo.ask_for(["2027-03-01"])
    expect offer.text_at("status") == "invited" and offer.text_at("host.name") == "ann"
    expect not offer.contains("Ruth Street")

    visit = offer.text_at("id")
    expect refusal(ann.ask()) == "409 invitation_waiting"
    expect ann.client.get("/visits").text_at("items.0.id") == visit
    expect refusal(bo.accept(visit)) == "403 hosts_only"
    expect ann.accept(visit).text_at("status") == "planned"
    expect refusal(ann.ask()) == "409 nobody_due"

    expect ann.report_introducing(visit, bo).status() == 200
    expect cora.circle_of(ruth) == ["ann", "bo"]
    expect refusal(ann.accept(visit)) == "409 ended"
  })
}

test "a report that introduces the newcomer can raise a concern too" {
  with_server(() => {
    JointVisit { cora, ann, bo, ruth, visit } = joint_visit(first_to_ask: :host)
    expect ann.report_concern(visit, "She seemed confused.", introducing: bo).status() == 200
    expect cora.circle_of(ruth) == ["ann", "bo"] and cora.open_follow_ups() == ["concern Ruth"]
    expect cora.client.get("/follow-ups").text_at("items.0.visit.note") == "She seemed confused."
  })
}

test "the coordinator gets the note of whichever volunteer found the door unanswered" {
  with_server(() => {
    JointVisit { cora, ann, bo, visit, .. } = joint_visit(first_to_ask: :host)
    reporter = if each(true, false) { ann } else { bo }
    expect reporter.report_noting(visit, "no_answer", "The mail is piling up.").status() == 200
    expect cora.open_follow_ups() == ["no_answer Ruth"]
    expect cora.client.get("/follow-ups").text_at("items.0.visit.note") == "The mail is piling up."
  })
}

test "the host is told how to get in, and the newcomer how to reach the host" {
  with_server(() => {
    cora = helpers.log_in("cora")
    _ = anonymous().post("/join", `{"name":"ann","password":"ann password","phone":"555-0100"}`)
    (ann, bo, ruth) = (helpers.log_in("ann"), cora.enlist("bo"), cora.add_member("Ruth"))
    _ = cora.set_role(ann, "volunteer")
    _ = cora.introduce(ruth, ann)
    _ = cora.client.patch("/members/{ruth}", `{"notes":"Key in pot"}`)

    offer = bo.ask()
    expect offer.text_at("host.phone") == "555-0100" and not offer.contains("Key in pot")
    expect ann.accept(offer.text_at("id")).text_at("member.notes") == "Key in pot"
  })
}
