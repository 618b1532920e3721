// Scenes of warnings that can't be taken as a visit's report, and are passed on to a coordinator.
import json
import server/scenarios { Reply, day, wait }
import ./helpers { JointVisit, refusal, with_server }

with scenarios

// A reply's code and the visit's status, as in "202 planned".
fn answer(reply: Reply) -> Text {
  if reply.status() >= 400 { refusal(reply) } else { "{reply.status()} {reply.text_at("status")}" }
}

test "a concern gets through after the other volunteer has reported" {
  with_server(() => {
    JointVisit { cora, ann, bo, ruth, visit } = helpers.accepted_visit()
    expect answer(bo.report_noting(visit, "no_answer", "Curtains shut")) == "200 no_answer"
    expect refusal(ann.report(visit, "visited")) == "409 already_reported"

    reply = ann.report_concern(visit, "I got in later, and she had fallen")
    expect answer(reply) == "202 no_answer" and reply.text_at("note") == ""
    expect bo.see(visit).text_at("note") == "Curtains shut"
    expect cora.look_up(ruth).json_at("last_visited") == "null"
    expect cora.warnings()
      == ["no_answer by bo: Curtains shut", "concern by ann: I got in later, and she had fallen"]
  })
}

test "a concern gets through on a visit that was called off before its day" {
  with_server(() => {
    (cora, ann, ruth) = helpers.ann_knows_ruth()
    visit = ann.ask_for(["2027-03-02"]).text_at("id")
    _ = cora.revise(ruth, `{"is_paused":true}`)
    wait(day)
    expect refusal(ann.report(visit, "visited")) == "409 canceled"

    reply = ann.report_concern(visit, "She had fallen")
    expect answer(reply) == "202 canceled" and not reply.contains("Ruth Street")
    expect cora.look_up(ruth).json_at("last_visited") == "null"
    expect cora.warnings() == ["called_off by nobody: ", "concern by ann: She had fallen"]
  })
}

test "a newcomer's concern gets through, and introduces nobody" {
  with_server(() => {
    JointVisit { cora, ann, bo, ruth, visit } = helpers.accepted_visit()
    seen_by_ann = ann.see(visit).body
    worried = json.object()
      .put("outcome", "visited")
      .put("concern", true)
      .put("note", "Ann was sharp with her")
      .put("introduced", bo.id)
    reply = bo.client.post("/visits/{visit}/report", worried.finish())
    expect answer(reply) == "202 planned" and not reply.contains("Ruth Street")
    expect ann.see(visit).body == seen_by_ann and cora.circle_of(ruth) == ["ann"]

    expect answer(ann.report_introducing(visit, bo)) == "200 visited"
    expect cora.circle_of(ruth) == ["ann", "bo"]
    expect cora.warnings() == ["concern by bo: Ann was sharp with her"]
  })
}

test "each warning opens its own follow-up, but a retry doesn't" {
  with_server(() => {
    JointVisit { cora, ann, bo, ruth, visit } = helpers.accepted_visit()
    expect answer(ann.report(visit, "visited")) == "200 visited"
    for _ in 0..2 {
      expect answer(bo.with_key("one").report(visit, "no_answer")) == "202 visited"
    }

    expect cora.open_follow_ups() == ["no_answer Ruth"]

    expect answer(bo.with_key("two").report(visit, "no_answer")) == "202 visited"
    expect cora.look_up(ruth).text_at("last_visited") == "2027-03-01"
    _ = cora.set_role(bo, "waiting")
    expect refusal(bo.with_key("three").report(visit, "no_answer")) == "403 volunteers_only"
    expect cora.open_follow_ups() == ["no_answer Ruth", "no_answer Ruth"]
  })
}

test "a concern gets through before the visit's day, but only from someone who is on it" {
  with_server(() => {
    (cora, ann, _) = helpers.ann_knows_ruth()
    visit = ann.ask_for(["2027-03-04"]).text_at("id")
    reply = ann.report_concern(visit, "She sounded confused on the phone")
    expect answer(reply) == "202 planned" and reply.body == ann.see(visit).body
    expect refusal(ann.report(visit, "visited")) == "409 too_early"
    expect cora.enlist("bo").report(visit, "no_answer").status() == 404
    expect cora.warnings() == ["concern by ann: She sounded confused on the phone"]
  })
}
