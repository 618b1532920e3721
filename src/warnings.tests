// Scenes of warnings that can't be taken as a visit's report, and are passed on to a coordinator.
import json
import tasks
import server/scenarios { Reply, day, wait }
import ./helpers { JointVisit, refusal, with_server }

with scenarios

// A reply's code and the visit's status, as in "202 planned".
fn answer(reply: Reply) -> Text {
  if reply.status() >= 400 { refusal(reply) } else { "{reply.status()} {reply.text_at("status")}" }
}

test "a concern gets through after the other volunteer has reported" {
  with_server(() => {
    JointVisit { cora, ann, bo, ruth, visit } = helpers.accepted_visit()
    expect answer(bo.report_noting(visit, "no_answer", "Curtains shut")) == "200 no_answer"
    expect refusal(ann.report(visit, "visited")) == "409 already_reported"

    reply = ann.report_concern(visit, "I got in later, and she had fallen")
    expect answer(reply) == "202 no_answer" and reply.text_at("note") == ""
    expect bo.see(visit).text_at("note") == "Curtains shut"
    expect cora.look_up(ruth).json_at("last_visited") == "null"
    expect cora.warnings()
      == ["no_answer by bo: Curtains shut", "concern by ann: I got in later, and she had fallen"]
  })
}

test "a concern gets through on a visit that was called off before its day" {
  with_server(() => {
    (cora, ann, ruth) = helpers.ann_knows_ruth()
    visit = ann.ask_for(["2027-03-02"]).text_at("id")
    _ = cora.revise(ruth, `{"is_paused":true}`)
    wait(day)
    expect refusal(ann.report(visit, "visited")) == "409 canceled"

    reply = ann.report_concern(visit, "She had fallen")
    expect answer(reply) == "202 canceled" and not reply.contains("Ruth Street")
    expect cora.look_up(ruth).json_at("last_visited") == "null"
    expect cora.warnings() == ["called_off by nobody: ", "concern by ann: She had fallen"]
  })
}

test "a newcomer's concern gets through, and introduces nobody" {
  with_server(() => {
    JointVisit { cora, ann, bo, ruth, visit } = helpers.accepted_visit()
    seen_by_ann = ann.see(visit).body
    worried = json.object()
      .put("outcome", "visited")
      .put("concern", true)
      .put("note", "Ann was sharp with her")
      .put("introduced", bo.id)
    reply = bo.client.post("/visits/{visit}/report", worried.finish())
    expect answer(reply) == "202 planned" and not reply.contains("Ruth Street")
    expect ann.see(visit).body == seen_by_ann and cora.circle_of(ruth) == ["ann"]

    expect answer(ann.report_introducing(visit, bo)) == "200 visited"
    expect cora.circle_of(ruth) == ["ann", "bo"]
    expect cora.warnings() == ["concern by bo: Ann was sharp with her"]
  })
}

test "each warning opens its own follow-up, but a retry doesn't" {
  with_server(() => {
    JointVisit { cora, ann, bo, ruth, visit } = helpers.accepted_visit()
    expect answer(ann.report(visit, "visited")) == "200 visited"
    for _ in 0..2 {
      expect answer(bo.with_key("one").report(visit, "no_answer")) == "202 visited"
    }

    expect cora.open_follow_ups() == ["no_answer Ruth"]

    expect answer(bo.with_key("two").report(visit, "no_answer")) == "202 visited"
    expect cora.look_up(ruth).text_at("last_visited") == "2027-03-01"
    _ = cora.set_role(bo, "waiting")
    expect refusal(bo.with_key("three").report(visit, "no_answer")) == "403 volunteers_only"
    expect cora.open_follow_ups() == ["no_answer Ruth", "no_answer Ruth"]
  })
}

test "a concern gets through before the visit's day, but only from someone who is on it" {
  with_server(() => {
    (cora, ann, _) = helpers.ann_knows_ruth()
    visit = ann.ask_for(["2027-03-04"]).text_at("id")
    reply = ann.report_concern(visit, "She sounded confused on the phone")
    expect answer(reply) == "202 planned" and reply.body == ann.see(visit).body
    expect refusal(ann.report(visit, "visited")) == "409 too_early"
    expect cora.enlist("bo").report(visit, "no_answer").status() == 404
    expect cora.warnings() == ["concern by ann: She sounded confused on the phone"]
  })
}

test "a host's warning that names the wrong newcomer is refused, and can be sent again" {
  with_server(() => {
    JointVisit { cora, ann, visit, .. } = helpers.accepted_visit()
    worried =
      json.object().put("outcome", "visited").put("concern", true).put("introduced", cora.id)
    expect answer(ann.client.post("/visits/{visit}/report", worried.finish())) == "409 not_expected"
    expect cora.warnings().is_empty()
    expect answer(ann.report_concern(visit, "She had fallen")) == "200 visited"
    expect cora.warnings() == ["concern by ann: She had fallen"]
  })
}

test "a retry of a warning doesn't send the address to a host whom the member now avoids" {
  with_server(() => {
    (cora, ann, ruth) = helpers.ann_knows_ruth()
    visit = ann.ask_for(["2027-03-04"]).text_at("id")
    expect ann.with_key().report_concern(visit, "She sounded cross").contains("Ruth Street")
    _ = cora.avoid(ruth, ann)
    again = ann.with_key().report_concern(visit, "She sounded cross")
    expect answer(again) == "202 canceled" and not again.contains("Ruth Street")

    _ = cora.set_role(ann, "waiting")
    expect answer(ann.with_key().report_concern(visit, "She sounded cross")) == "409 already_done"
    expect cora.warnings() == ["concern by ann: She sounded cross", "called_off by nobody: "]
  })
}

test "when both volunteers send a warning at once, one is the report and both get through" {
  with_server(() => {
    JointVisit { cora, ann, bo, ruth, visit } = helpers.accepted_visit()
    answers = simulate(only: [], () => tasks.map_index(2, i => {
      if i == 0 {
        answer(ann.report_concern(visit, "She had fallen"))
      } else {
        answer(bo.report_noting(visit, "no_answer", "Curtains shut"))
      }
    }))

    if cora.look_up(ruth).json_at("last_visited") == "null" {
      expect answers == ["202 no_answer", "200 no_answer"]
    } else {
      expect answers == ["200 visited", "202 visited"]
    }

    expect cora.warnings().sorted()
      == ["concern by ann: She had fallen", "no_answer by bo: Curtains shut"]
  })
}

// This runs once for each crash, power loss or disk fault that could come during the request.
test "whatever fails, a warning that's passed on and retried opens one follow-up" {
  with_server(() => {
    JointVisit { cora, bo, visit, .. } = helpers.accepted_visit()
    reply = simulate(() => bo.with_key().report_concern(visit, "Ann was sharp"))
    if reply.end is :status(202) { expect cora.warnings() == ["concern by bo: Ann was sharp"] }
    expect answer(bo.with_key().report_concern(visit, "Ann was sharp")) == "202 planned"
    expect cora.warnings() == ["concern by bo: Ann was sharp"]
  })
}

test "a newcomer's knock before the visit's day leaves the visit open" {
  with_server(() => {
    JointVisit { cora, ann, bo, ruth, visit } = helpers.accepted_visit("2027-03-04")
    expect answer(bo.report(visit, "no_answer")) == "202 planned"
    expect ann.client.get("/visits").text_at("items.0.id") == visit

    wait(3 * day)
    expect answer(ann.report_introducing(visit, bo)) == "200 visited"
    expect cora.look_up(ruth).text_at("last_visited") == "2027-03-04"
    expect cora.warnings() == ["no_answer by bo: "]
  })
}

test "a newcomer's knock ends the visit from its day, in the congregation's own time" {
  // It's 23:00 on Sunday there, and already Monday in UTC.
  helpers.with_server_in("Pacific/Honolulu", () => {
    JointVisit { cora, bo, visit, .. } = helpers.accepted_visit("2027-03-01")
    expect answer(bo.report_noting(visit, "no_answer", "Sunday")) == "202 planned"
    wait(1h)
    expect answer(bo.report_noting(visit, "no_answer", "Monday")) == "200 no_answer"
    expect cora.warnings() == ["no_answer by bo: Sunday", "no_answer by bo: Monday"]
  })
}
