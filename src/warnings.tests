// Scenes of warnings that can't be taken as a visit's report, and are passed on to a coordinator.
import json
import tasks
import server/scenarios { Reply, day, kill, start, wait }
import ./helpers { JointVisit, User, refusal, summary, with_server }

with scenarios

test "a concern gets through after the other volunteer has reported" {
  with_server(() => {
    JointVisit { cora, ann, bo, ruth, visit } = helpers.joint_visit()
    expect summary(bo.report_noting(visit, "no_answer", "Curtains shut"))
      == "200 no_answer: ann to Ruth on 2027-03-01"
    expect refusal(ann.report(visit, "visited")) == "409 already_reported"

    reply = ann.report_concern(visit, "I got in later, and she had fallen")
    expect summary(reply) == "202 no_answer: ann to Ruth on 2027-03-01"
      and reply.text_at("note") == ""
    expect bo.see(visit).text_at("note") == "Curtains shut"
    expect cora.look_up(ruth).json_at("last_visited") == "null"
    expect cora.warnings()
      == ["no_answer by bo: Curtains shut", "concern by ann: I got in later, and she had fallen"]
  })
}

test "a concern gets through on a visit that was called off before its day" {
  with_server(() => {
    (cora, ann, ruth) = helpers.ann_knows_ruth()
    visit = ann.ask_for(["2027-03-02"]).text_at("id")
    _ = cora.revise(ruth, `{"is_paused":true}`)
    wait(day)
    expect refusal(ann.report(visit, "visited")) == "409 canceled"

    reply = ann.report_concern(visit, "She had fallen")
    expect summary(reply) == "202 canceled: ann to Ruth on 2027-03-02"
      and not reply.contains("Ruth Street")
    expect cora.look_up(ruth).json_at("last_visited") == "null"
    expect cora.warnings() == ["called_off by nobody: ", "concern by ann: She had fallen"]
  })
}

test "a newcomer's concern gets through, and introduces nobody" {
  with_server(() => {
    JointVisit { cora, ann, bo, ruth, visit } = helpers.joint_visit()
    seen_by_ann = ann.see(visit).body
    reply = bo.report_concern(visit, "Ann was sharp with her", introducing: bo)
    expect summary(reply) == "202 planned: ann to Ruth on 2027-03-01"
      and not reply.contains("Ruth Street")
    expect ann.see(visit).body == seen_by_ann and cora.circle_of(ruth) == ["ann"]

    expect summary(ann.report_introducing(visit, bo)) == "200 visited: ann to Ruth on 2027-03-01"
    expect cora.circle_of(ruth) == ["ann", "bo"]
    expect cora.warnings() == ["concern by bo: Ann was sharp with her"]
  })
}

test "each warning opens its own follow-up, but a retry doesn't" {
  with_server(() => {
    JointVisit { cora, ann, bo, ruth, visit } = helpers.joint_visit()
    expect summary(ann.report(visit, "visited")) == "200 visited: ann to Ruth on 2027-03-01"
    for _ in 0..2 {
      expect summary(bo.with_key("one").report(visit, "no_answer"))
        == "202 visited: ann to Ruth on 2027-03-01"
    }

    expect cora.open_follow_ups() == ["no_answer Ruth"]

    expect summary(bo.with_key("two").report(visit, "no_answer"))
      == "202 visited: ann to Ruth on 2027-03-01"
    expect cora.look_up(ruth).text_at("last_visited") == "2027-03-01"
    _ = cora.set_role(bo, "waiting")
    expect refusal(bo.with_key("three").report(visit, "no_answer")) == "403 volunteers_only"
    expect cora.open_follow_ups() == ["no_answer Ruth", "no_answer Ruth"]
  })
}

test "a concern gets through before the visit's day, but only from someone who is on it" {
  with_server(() => {
    (cora, ann, _) = helpers.ann_knows_ruth()
    visit = ann.ask_for(["2027-03-04"]).text_at("id")
    reply = ann.report_concern(visit, "She sounded confused on the phone")
    expect summary(reply) == "202 planned: ann to Ruth on 2027-03-04"
      and reply.body == ann.see(visit).body
    expect refusal(ann.report(visit, "visited")) == "409 too_early"
    expect cora.enlist("bo").report(visit, "no_answer").status() == 404
    expect cora.warnings() == ["concern by ann: She sounded confused on the phone"]
  })
}

const away_from_today = `{"away":[{"from":"2027-03-01"}]}`

test "a concern that names the wrong newcomer gets through, and the host can report again" {
  with_server(() => {
    JointVisit { cora, ann, bo, ruth, visit } = helpers.joint_visit()
    has_bo_left = each(true, false)
    if has_bo_left { expect bo.set_availability(away_from_today).status() == 200 }
    named = if has_bo_left { bo } else { cora }
    expect summary(ann.report_introducing(visit, named)) == "409 not_expected"
    expect cora.warnings().is_empty()

    reply = ann.report_concern(visit, "She had fallen", introducing: named)
    expect summary(reply) == "202 planned: ann to Ruth on 2027-03-01"
    expect cora.look_up(ruth).json_at("last_visited") == "null"
    expect summary(ann.report(visit, "visited")) == "200 visited: ann to Ruth on 2027-03-01"
    expect cora.look_up(ruth).text_at("last_visited") == "2027-03-01"
    expect cora.circle_of(ruth) == ["ann"]
    expect cora.warnings() == ["concern by ann: She had fallen"]
  })
}

test "a concern that comes with too late an introduction gets through" {
  with_server(() => {
    JointVisit { cora, ann, bo, ruth, visit } = helpers.joint_visit()
    status = each("unreported", "canceled")
    if status == "unreported" { wait(3 * day) } else { _ = cora.avoid(ruth, bo) }
    earlier = cora.warnings()
    reply = ann.report_concern(visit, "She had fallen", introducing: bo)
    expect summary(reply) == "202 {status}: ann to Ruth on 2027-03-01"
    expect cora.warnings() == earlier + ["concern by ann: She had fallen"]
    expect cora.circle_of(ruth) == ["ann"]
  })
}

test "a retry of a warning doesn't send the address to a host whom the member now avoids" {
  with_server(() => {
    (cora, ann, ruth) = helpers.ann_knows_ruth()
    visit = ann.ask_for(["2027-03-04"]).text_at("id")
    expect ann.with_key().report_concern(visit, "She sounded cross").contains("Ruth Street")
    _ = cora.avoid(ruth, ann)
    again = ann.with_key().report_concern(visit, "She sounded cross")
    expect summary(again) == "202 canceled: ann to Ruth on 2027-03-04"
      and not again.contains("Ruth Street")

    _ = cora.set_role(ann, "waiting")
    expect summary(ann.with_key().report_concern(visit, "She sounded cross")) == "409 already_done"
    expect cora.warnings() == ["concern by ann: She sounded cross", "called_off by nobody: "]
  })
}

test "when both volunteers send a warning at once, one is the report and both get through" {
  with_server(() => {
    JointVisit { cora, ann, bo, ruth, visit } = helpers.joint_visit()
    answers = simulate(only: [], () => tasks.map_index(2, i => {
      if i == 0 {
        summary(ann.report_concern(visit, "She had fallen"))
      } else {
        summary(bo.report_noting(visit, "no_answer", "Curtains shut"))
      }
    }))

    if cora.look_up(ruth).json_at("last_visited") == "null" {
      expect answers
        == ["202 no_answer: ann to Ruth on 2027-03-01", "200 no_answer: ann to Ruth on 2027-03-01"]
    } else {
      expect answers
        == ["200 visited: ann to Ruth on 2027-03-01", "202 visited: ann to Ruth on 2027-03-01"]
    }

    expect cora.warnings().sorted()
      == ["concern by ann: She had fallen", "no_answer by bo: Curtains shut"]
  })
}

// This runs once for each crash, power loss or disk fault that could come during the request.
test "whatever fails, a warning that's passed on and retried opens one follow-up" {
  with_server(() => {
    JointVisit { cora, bo, visit, .. } = helpers.joint_visit()
    reply = simulate(() => bo.with_key().report_concern(visit, "Ann was sharp"))
    if reply.end is :status(202) { expect cora.warnings() == ["concern by bo: Ann was sharp"] }
    expect summary(bo.with_key().report_concern(visit, "Ann was sharp"))
      == "202 planned: ann to Ruth on 2027-03-01"
    expect cora.warnings() == ["concern by bo: Ann was sharp"]
  })
}

test "a newcomer's knock before the visit's day leaves the visit open" {
  with_server(() => {
    JointVisit { cora, ann, bo, ruth, visit } = helpers.joint_visit("2027-03-04")
    expect summary(bo.report(visit, "no_answer")) == "202 planned: ann to Ruth on 2027-03-04"
    expect ann.client.get("/visits").text_at("items.0.id") == visit

    wait(3 * day)
    expect summary(ann.report_introducing(visit, bo)) == "200 visited: ann to Ruth on 2027-03-04"
    expect cora.look_up(ruth).text_at("last_visited") == "2027-03-04"
    expect cora.warnings() == ["no_answer by bo: "]
  })
}

test "a newcomer's knock ends the visit from its day, in the congregation's own time" {
  // It's 23:00 on Sunday there, and already Monday in UTC.
  helpers.with_server_in("Pacific/Honolulu", () => {
    JointVisit { cora, bo, visit, .. } = helpers.joint_visit("2027-03-01")
    expect summary(bo.report_noting(visit, "no_answer", "Sunday"))
      == "202 planned: ann to Ruth on 2027-03-01"
    wait(1h)
    expect summary(bo.report_noting(visit, "no_answer", "Monday"))
      == "200 no_answer: ann to Ruth on 2027-03-01"
    expect cora.warnings() == ["no_answer by bo: Sunday", "no_answer by bo: Monday"]
  })
}

fn has_only_id(reply: Reply, visit_id: Str) -> Bool {
  reply.status() == 202 and reply.body == json.object().put("id", visit_id).finish()
}

test "a host who has been replaced can warn, and do nothing else" {
  with_server(() => {
    (cora, ann, ruth) = helpers.ann_knows_ruth()
    (bo, cy) = (cora.enlist("bo"), cora.enlist("cy"))
    _ = cora.introduce(ruth, bo)
    visit = ann.ask_for(["2027-03-01"]).text_at("id")
    expect cora.set_host(visit, bo).status() == 200
    for _ in 0..2 {
      expect has_only_id(ann.with_key().report_noting(visit, "no_answer", "Mail piling up"), visit)
    }

    expect cora.warnings() == ["no_answer by ann: Mail piling up"]
    expect bo.status_of(visit) == "planned"
    refused = [ann.see(visit), ann.report(visit, "visited"), ann.accept(visit), ann.withdraw(visit)]
    for reply in refused { expect refusal(reply) == "404 not_found" }
    expect refusal(cy.report(visit, "no_answer")) == "404 not_found"

    expect bo.report(visit, "visited").status() == 200
    expect cora.look_up(ruth).text_at("last_visited") == "2027-03-01"
    expect has_only_id(ann.report_concern(visit, "She was thin"), visit)
    _ = cora.set_role(ann, "waiting")
    expect refusal(ann.report_concern(visit, "And pale")) == "403 volunteers_only"
    expect cora.warnings() == ["no_answer by ann: Mail piling up", "concern by ann: She was thin"]
  })
}

test "each newcomer who has left a visit can warn, even after a restart" {
  with_server(() => {
    JointVisit { cora, ann, bo, visit, .. } = helpers.joint_visit()
    cy = cora.enlist("cy")
    expect bo.withdraw(visit).status() == 204
    expect cy.ask_for(["2027-03-01"]).text_at("id") == visit
    expect cy.set_availability(away_from_today).status() == 200

    kill()
    start([])
    expect has_only_id(bo.report_concern(visit, "She had fallen"), visit)
    expect has_only_id(cy.report(visit, "no_answer"), visit)
    expect ann.status_of(visit) == "planned" and ann.see(visit).json_at("newcomer") == "null"
    expect cora.warnings() == ["concern by bo: She had fallen", "no_answer by cy: "]
  })
}

test "someone who has left a visit can warn however it ended" {
  with_server(() => {
    JointVisit { cora, ann, bo, ruth, visit } = helpers.joint_visit()
    _ = bo.withdraw(visit)
    match each(0..4) {
      0 => expect ann.report(visit, "no_answer").status() == 200
      1 => expect ann.withdraw(visit).status() == 204
      2 => expect cora.avoid(ruth, ann).status() == 200
      else => wait(3 * day)
    }

    (seen_by_ann, earlier) = (ann.see(visit).body, cora.warnings())
    expect has_only_id(bo.report_noting(visit, "no_answer", "Curtains shut"), visit)
    expect cora.warnings() == earlier + ["no_answer by bo: Curtains shut"]
    expect ann.see(visit).body == seen_by_ann
  })
}

test "a retry of a warning shows the visit only while its sender is on it" {
  with_server(() => {
    (cora, ann, ruth) = helpers.ann_knows_ruth()
    bo = cora.enlist("bo")
    _ = cora.introduce(ruth, bo)
    visit = ann.ask_for(["2027-03-02"]).text_at("id")
    expect summary(ann.with_key().report_concern(visit, "She sounded cross"))
      == "202 planned: ann to Ruth on 2027-03-02"
    _ = cora.set_host(visit, bo)
    expect has_only_id(ann.with_key().report_concern(visit, "She sounded cross"), visit)

    _ = cora.set_host(visit, ann)
    expect summary(ann.with_key().report_concern(visit, "She sounded cross"))
      == "202 planned: ann to Ruth on 2027-03-02"
    expect summary(ann.report(visit, "no_answer")) == "200 no_answer: ann to Ruth on 2027-03-02"
    expect cora.warnings() == ["concern by ann: She sounded cross", "no_answer by ann: "]
  })
}

test "a knock gets through when it's sent just as its host is replaced" {
  with_server(() => {
    (cora, ann, ruth) = helpers.ann_knows_ruth()
    bo = cora.enlist("bo")
    _ = cora.introduce(ruth, bo)
    visit = ann.ask_for(["2027-03-01"]).text_at("id")
    statuses = simulate(only: [], () => tasks.map_index(2, i => {
      if i == 0 {
        cora.set_host(visit, bo).status()
      } else {
        ann.report(visit, "no_answer").status()
      }
    }))

    expect statuses == [200, 202] or statuses == [409, 200]
    expect cora.warnings() == ["no_answer by ann: "]
  })
}

test "a newcomer who took back their invitation is still on it, and is shown it when they warn" {
  with_server(() => {
    (cora, ann, _) = helpers.ann_knows_ruth()
    bo = cora.enlist("bo")
    expect ann.withdraw(bo.ask_for(["2027-03-02"]).text_at("id")).status() == 204
    taken_back = bo.ask()
    visit = taken_back.text_at("id")
    expect bo.withdraw(visit).status() == 204

    // Ann's withdrawal rules out Tuesday, but Bo's doesn't rule out Wednesday.
    for offer in [taken_back, bo.ask()] {
      expect summary(offer) == "201 invited: ann to Ruth on 2027-03-03"
    }

    expect cora.open_follow_ups().is_empty()

    reply = bo.report(visit, "no_answer")
    expect summary(reply) == "202 canceled: ann to Ruth on 2027-03-03"
      and reply.body == bo.see(visit).body
    expect reply.text_at("newcomer.id") == bo.id and cora.warnings() == ["no_answer by bo: "]
  })
}

test "a coordinator who has left a visit is shown no more of it than a volunteer would be" {
  with_server(() => {
    (cora, ann, ruth) = helpers.ann_knows_ruth()
    _ = cora.introduce(ruth, cora)
    visit = cora.ask_for(["2027-03-01"]).text_at("id")
    expect cora.set_host(visit, ann).status() == 200
    for reply in [cora.see(visit), cora.report(visit, "visited")] {
      expect refusal(reply) == "404 not_found"
    }

    for _ in 0..2 {
      expect has_only_id(cora.with_key().report(visit, "no_answer"), visit)
    }

    shown = cora.look_up(ruth)
    expect shown.text_at("next_visit.status") == "planned"
    expect shown.text_at("next_visit.host.id") == ann.id
    expect cora.warnings() == ["no_answer by cora: "]
  })
}
