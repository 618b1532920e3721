// Scenes of which friend is invited to bring a newcomer.
import tasks
import server/scenarios { day, kill, start, wait }
import ./helpers { refusal, summary, tuesday, with_server }

with scenarios

test "the earliest date comes first, and then the friend who has been in the circle longest" {
  with_server(() => {
    cora = helpers.log_in("cora")
    (ann, bo, cy) = (cora.enlist("ann"), cora.enlist("bo"), cora.enlist("cy"))
    ruth = cora.add_member("Ruth", circle_limit: 4)
    for friend in [cy, bo, ann] {
      _ = cora.introduce(ruth, friend)
      _ = friend.set_availability(`{"away":[{"from":"2027-03-10"}]}`)
    }

    first = cora.ask()
    expect summary(first) == "201 invited: cy to Ruth on 2027-03-02"
    _ = cy.withdraw(first.text_at("id"))
    expect summary(cora.ask_for(["2027-03-03", "2027-03-02"]))
      == "201 invited: bo to Ruth on 2027-03-02"
  })
}

test "a friend is invited only for a date on which they're free" {
  with_server(() => {
    (cora, ann, _) = helpers.ann_knows_ruth()
    _ = ann.set_availability(
      `{"days":["wed","fri"],"away":[{"from":"2027-03-03","to":"2027-03-03"}]}`
    )
    expect summary(cora.enlist("bo").ask()) == "201 invited: ann to Ruth on 2027-03-05"
  })
}

test "a friend who is full isn't invited" {
  with_server(() => {
    (cora, ann, _) = helpers.ann_knows_ruth()
    bo = cora.enlist("bo")
    _ = cora.introduce(cora.add_member("Sam"), ann)
    _ = ann.set_availability(`{"visits_per_day":1}`)
    _ = ann.report(ann.ask_for(["2027-03-01"]).text_at("id"), "visited")
    expect refusal(ann.ask_for(["2027-03-01"])) == "409 not_free"
    expect refusal(bo.ask_for(["2027-03-01"])) == "409 nobody_due"
    expect summary(bo.ask_for(["2027-03-01", "2027-03-02"]))
      == "201 invited: ann to Sam on 2027-03-02"
  })
}

test "of several requests at once, only one gets a friend's last visit of the day" {
  with_server(() => {
    (cora, ann, _) = helpers.ann_knows_ruth()
    askers = [cora, cora.enlist("bo"), cora.enlist("cy")]
    for name in ["Sam", "Tess"] { _ = cora.introduce(cora.add_member(name), ann) }
    _ = ann.set_availability(`{"visits_per_day":1}`)
    statuses = simulate(only: [], () => {
      tasks.map_index(3, i => askers[i].ask_for(["2027-03-02"]).status())
    })

    expect statuses.sorted() == [201, 409, 409]
  })
}

// ## After a withdrawal

test "a host who withdrew isn't invited for that date again, but may book it" {
  with_server(() => {
    (cora, ann, _) = helpers.ann_knows_ruth()
    (bo, cy) = (cora.enlist("bo"), cora.enlist("cy"))
    _ = ann.withdraw(bo.ask_for(["2027-03-02"]).text_at("id"))
    for user in [bo, cy] {
      expect refusal(user.ask_for(["2027-03-02"])) == "409 nobody_due"
    }

    own = ann.ask_for(["2027-03-02"])
    expect summary(own) == "201 planned: ann to Ruth on 2027-03-02"
    joined = bo.ask_for(["2027-03-02"])
    expect joined.text_at("id") == own.text_at("id") and joined.text_at("newcomer.name") == "bo"
  })
}

test "a withdrawal covers every member on that date, even once a knock has been reported" {
  with_server(() => {
    (cora, ann, _) = helpers.ann_knows_ruth()
    _ = cora.introduce(cora.add_member("Sam"), ann)
    visit = ann.ask_for(["2027-03-02"]).text_at("id")
    _ = ann.withdraw(visit)
    if each(false, true) { expect ann.report(visit, "no_answer").status() == 200 }
    expect refusal(cora.ask_for(["2027-03-02"])) == "409 nobody_due"
    expect summary(cora.ask()) == "201 invited: ann to Ruth on 2027-03-03"
  })
}

test "a visit that's canceled in any other way isn't a withdrawal by its host" {
  with_server(() => {
    (cora, ann, ruth) = helpers.ann_knows_ruth()
    bo = cora.enlist("bo")
    _ = cora.set_role(ann, "coordinator")
    visit = bo.ask().text_at("id")
    match each(0..4) {
      0 => expect bo.withdraw(visit).status() == 204
      1 => for body in [`{"days":["mon"]}`, `{}`] { _ = ann.set_availability(body) }
      2 => for body in [`{"days":["mon"]}`, `{}`] { _ = ann.set_availability_of(bo, body) }
      else => for body in [`{"is_paused":true}`, `{"is_paused":false}`] {
        _ = cora.revise(ruth, body)
      }
    }

    expect ann.status_of(visit) == "canceled"
    expect summary(bo.ask()) == "201 invited: ann to Ruth on 2027-03-02"
  })
}

// ## After an ignored invitation

test "once a friend has ignored an invitation, the next friend is invited" {
  with_server(() => {
    (cora, ann, ruth) = helpers.ann_knows_ruth()
    (bo, cy) = (cora.enlist("bo"), cora.enlist("cy"))
    _ = [cora.introduce(ruth, bo), bo.set_availability(`{"away":[{"from":"2027-03-15"}]}`)]
    invitation = cy.ask()
    expect summary(invitation) == "201 invited: ann to Ruth on 2027-03-02"
    (visit, has_accepted) = (invitation.text_at("id"), each(false, true))
    if has_accepted { expect ann.accept(visit).status() == 200 }

    wait(4 * day)
    expect cy.status_of(visit) == "unreported" and cora.top_line() == "several, 1 steady"
    host = if has_accepted { "ann" } else { "bo" }
    expect summary(cy.ask()) == "201 invited: {host} to Ruth on 2027-03-06"
  })
}

test "a friend who ignored an invitation isn't invited for 14 dates, but can book and be joined" {
  with_server(() => {
    (cora, ann, _) = helpers.ann_knows_ruth()
    (bo, cy) = (cora.enlist("bo"), cora.enlist("cy"))
    _ = cora.introduce(cora.add_member("Sam"), ann)
    expect summary(cy.ask_for([tuesday])) == "201 invited: ann to Ruth on 2027-03-02"

    wait(9 * day)
    expect refusal(cy.ask_for(["2027-03-16"])) == "409 nobody_due"
    expect cora.top_line() == "one_person, 1 steady"
    invitation = cy.ask_for(["2027-03-16", "2027-03-17"])
    expect summary(invitation) == "201 invited: ann to Ruth on 2027-03-17"
    expect ann.accept(invitation.text_at("id")).status() == 200

    expect summary(ann.ask_for(["2027-03-16"])) == "201 planned: ann to Sam on 2027-03-16"
    joined = bo.ask_for(["2027-03-16"])
    expect summary(joined) == "201 planned: ann to Sam on 2027-03-16"
    expect joined.text_at("newcomer.id") == bo.id
  })
}

test "an ignored invitation still counts after a late report and a restart" {
  with_server(() => {
    (cora, ann, _) = helpers.ann_knows_ruth()
    cy = cora.enlist("cy")
    _ = cora.introduce(cora.add_member("Sam"), ann)
    visit = cy.ask_for([tuesday]).text_at("id")
    wait(4 * day)
    expect ann.report(visit, each("visited", "no_answer")).status() == 200

    kill()
    start([])
    expect refusal(cy.ask()) == "409 nobody_due"
  })
}

test "a friend who ignored an invitation keeps their others, and can stand in" {
  with_server(() => {
    (cora, ann, ruth) = helpers.ann_knows_ruth()
    (bo, cy) = (cora.enlist("bo"), cora.enlist("cy"))
    _ = cora.introduce(cora.add_member("Sam"), ann)
    _ = cy.ask_for([tuesday])
    later = cy.ask_for(["2027-03-08"]).text_at("id")
    wait(4 * day)
    expect ann.status_of(later) == "invited" and ann.accept(later).status() == 200

    _ = cora.introduce(ruth, bo)
    expect cora.set_host(bo.ask().text_at("id"), ann).text_at("host.id") == ann.id
  })
}
