// Scenes of someone who has been taken out of a circle.
import server/scenarios { kill, start }
import ./helpers { JointVisit, User, joint_visit, refusal, summary, tuesday, with_server }

with scenarios

fn retire_and_let_in(cora: User, volunteer: User) {
  for role in ["waiting", "volunteer"] { expect cora.set_role(volunteer, role).status() == 200 }
}

test "someone who was taken out of a circle isn't offered that member" {
  with_server(() => {
    (cora, ann, ruth) = helpers.ann_knows_ruth()
    (bo, cy) = (cora.enlist("bo"), cora.enlist("cy"))
    _ = [cora.introduce(ruth, bo), cora.take_out(ruth, bo)]
    expect refusal(bo.ask_for([tuesday])) == "409 nobody_due"

    visit = ann.ask_for([tuesday]).text_at("id")
    retire_and_let_in(cora, bo)
    expect refusal(bo.ask_for([tuesday])) == "409 nobody_due"

    _ = cora.introduce(cora.add_member("Sam"), ann)
    expect summary(bo.ask_for([tuesday])) == "201 invited: ann to Sam on 2027-03-02"
    joined = cy.ask_for([tuesday])
    expect joined.status() == 201 and joined.text_at("id") == visit
    expect joined.text_at("newcomer.id") == cy.id
  })
}

test "being taken out lasts through a change of avoid, a refused introduction and a restart" {
  with_server(() => {
    (cora, _, ruth) = helpers.ann_knows_ruth()
    bo = cora.enlist("bo")
    _ = [cora.introduce(ruth, bo), cora.take_out(ruth, bo), cora.avoid(ruth, bo)]
    expect refusal(cora.introduce(ruth, bo)) == "409 avoided"
    expect cora.stop_avoiding(ruth, bo).status() == 200

    kill()
    start([])
    expect refusal(bo.ask()) == "409 nobody_due"
  })
}

test "a newcomer who is let into the circle and taken out again isn't brought back by their host" {
  with_server(() => {
    JointVisit { cora, ann, bo, ruth, visit } = joint_visit(first_to_ask: :host)
    _ = [cora.introduce(ruth, bo), cora.take_out(ruth, bo)]
    expect refusal(ann.report_introducing(visit, bo)) == "409 not_expected"
    expect cora.circle_of(ruth) == ["ann"] and refusal(bo.ask()) == "409 nobody_due"
  })
}

test "a new introduction ends it, and leaving a circle in another way doesn't start it" {
  with_server(() => {
    (cora, _, ruth) = helpers.ann_knows_ruth()
    bo = cora.enlist("bo")
    _ = [cora.introduce(ruth, bo), cora.take_out(ruth, bo), cora.introduce(ruth, bo)]
    alone = bo.ask_for([tuesday])
    expect summary(alone) == "201 planned: bo to Ruth on 2027-03-02"
    expect bo.withdraw(alone.text_at("id")).status() == 204

    if each(true, false) {
      retire_and_let_in(cora, bo)
    } else {
      _ = [cora.avoid(ruth, bo), cora.stop_avoiding(ruth, bo)]
    }

    expect refusal(cora.take_out(ruth, bo)) == "404 not_found"
    expect summary(bo.ask_for([tuesday])) == "201 invited: ann to Ruth on 2027-03-02"
  })
}
