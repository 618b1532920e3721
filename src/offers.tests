// Scenes of whom a volunteer is offered, and for which date.
import tasks
import server/scenarios { day, wait }
import ./helpers { JointVisit, log_in, refusal, summary, with_server }

with scenarios

// ## Which member

test "a volunteer is offered only members whom they've been introduced to" {
  with_server(() => {
    cora = log_in("cora")
    (ann, bo) = (cora.enlist("ann"), cora.enlist("bo"))
    ruth = cora.add_member("Ruth", circle_limit: 1)
    expect refusal(ann.ask()) == "409 nobody_due"
    expect refusal(helpers.join("eve").ask()) == "403 volunteers_only"

    _ = cora.introduce(ruth, ann)
    expect refusal(bo.ask()) == "409 nobody_due"
    visit = ann.ask()
    expect visit.status() == 201 and visit.text_at("date") == "2027-03-02"
    expect visit.text_at("member.address") == "1 Ruth Street"
    expect ann.client.get("/visits").json_at("items.0") == visit.body
    expect bo.client.get("/visits").int_at("items.size") == 0
  })
}

test "a member who has paused their visits isn't offered" {
  with_server(() => {
    cora = log_in("cora")
    ruth = cora.add_member("Ruth")
    _ = cora.introduce(ruth, cora)
    _ = cora.revise(ruth, `{"is_paused":true}`)
    expect refusal(cora.ask()) == "409 nobody_due"
    _ = cora.revise(ruth, `{"is_paused":false}`)
    expect cora.ask().status() == 201
  })
}

test "the most overdue member comes first, measured against their own wishes" {
  with_server(() => {
    cora = log_in("cora")
    ann = cora.enlist("ann")
    _ = cora.introduce(cora.add_member("Monthly", every_days: 30), ann)
    wait(3 * day)
    for name in ["Weekly", "Weekly too"] { _ = cora.introduce(cora.add_member(name), ann) }
    _ = cora.introduce(cora.add_member("Yearly", every_days: 365), ann)
    wait(7 * day)
    offered = List.filled_by(4, _ => ann.ask().text_at("member.name"))
    expect offered == ["Weekly", "Weekly too", "Monthly", "Yearly"]
    expect refusal(ann.ask()) == "409 nobody_due"
  })
}

test "members are ranked by how overdue they are today, whatever the visit's date" {
  with_server(() => {
    cora = log_in("cora")
    ann = cora.enlist("ann")
    _ = cora.introduce(cora.add_member("Monthly", every_days: 30), ann)
    wait(2 * day)
    _ = cora.introduce(cora.add_member("Weekly"), ann)
    wait(day)
    _ = cora.introduce(cora.add_member("Daily", every_days: 1), ann)

    // Yesterday Monthly would have come first, and tomorrow Daily will.
    offered = List.filled_by(3, _ => ann.ask().text_at("member.name"))
    expect offered == ["Weekly", "Monthly", "Daily"]
  })
}

test "of two equally overdue members, the first added is offered, even for a later date" {
  with_server(() => {
    (cora, ann, ruth) = helpers.ann_knows_ruth()
    _ = cora.introduce(ruth, cora.enlist("bo"))
    _ = cora.introduce(cora.add_member("Sam"), ann)
    _ = cora.revise(ruth, `{"good_days":["fri"]}`)
    visit = ann.ask()
    expect visit.status() == 201 and visit.text_at("member.id") == ruth
    expect visit.text_at("date") == "2027-03-05"
  })
}

test "of two friends who ask at once, only one gets the visit" {
  with_server(() => {
    cora = log_in("cora")
    pair = [cora.enlist("ann"), cora.enlist("bo")]
    ruth = cora.add_member("Ruth")
    for friend in pair { _ = cora.introduce(ruth, friend) }
    statuses = simulate(only: [], () => tasks.map_index(2, i => pair[i].ask().status()))
    expect statuses.sorted() == [201, 409]
  })
}

// ## Which date

test "a visit is on the first date that suits them both, within a week" {
  with_server(() => {
    cora = log_in("cora")
    ann = cora.enlist("ann")
    _ = cora.introduce(cora.add_member("Ruth", good_days: ["wed", "sun"]), ann)
    expect refusal(ann.ask_for(["2027-03-01", "2027-03-08"])) == "409 nobody_due"
    for date in ["2027-02-28", "2027-03-09", "9999-12-31"] {
      expect refusal(ann.ask_for([date])) == "400 bad_dates"
    }

    expect ann.ask_for([]).status() == 400
    expect ann.ask_for(["2027-03-07", "2027-03-03", "2027-03-02"]).text_at("date") == "2027-03-03"
  })
}

test "a visit is booked and reported by the congregation's own date" {
  // It's still Sunday, February 28 there.
  helpers.with_server_in("Pacific/Honolulu", () => {
    (_, ann, _) = helpers.ann_knows_ruth()
    expect refusal(ann.ask_for(["2027-03-08"])) == "400 bad_dates"
    visit = ann.ask()
    expect visit.text_at("date") == "2027-03-01"
    expect refusal(ann.report(visit.text_at("id"), "visited")) == "409 too_early"
    wait(1h)
    expect ann.report(visit.text_at("id"), "visited").status() == 200
  })
}

test "dates on which the asker isn't free are skipped" {
  with_server(() => {
    (_, ann, _) = helpers.ann_knows_ruth()
    _ = ann.set_availability(
      `{"days":["wed","fri"],"away":[{"from":"2027-03-03","to":"2027-03-03"}]}`
    )
    expect refusal(ann.ask_for(["2027-03-03"])) == "409 not_free"
    expect refusal(ann.ask_for(["2027-03-02", "2027-03-04"])) == "409 not_free"
    expect refusal(ann.ask_for(["2027-03-09"])) == "400 bad_dates"
    expect ann.ask().text_at("date") == "2027-03-05"
  })
}

test "every visit that wasn't canceled counts toward a full day, for its host and its newcomer" {
  with_server(() => {
    JointVisit { cora, ann, bo, visit, .. } = helpers.joint_visit()
    for user in [ann, bo] {
      _ = cora.introduce(cora.add_member("Sam", circle_limit: 1), user)
      _ = user.set_availability(`{"visits_per_day":1}`)
    }

    status = each("planned", "visited", "no_answer", "canceled")
    if status == "canceled" { _ = ann.withdraw(visit) }
    if status is "visited" | "no_answer" { _ = ann.report(visit, status) }
    expect ann.status_of(visit) == status
    for user in [ann, bo] {
      if status == "canceled" { expect user.ask_for(["2027-03-01"]).status() == 201 }
      expect refusal(user.ask_for(["2027-03-01"])) == "409 not_free"
    }
  })
}

test "someone whose invitation fills their day is first told to answer it" {
  with_server(() => {
    (cora, ann, _) = helpers.ann_knows_ruth()
    _ = ann.set_availability(`{"visits_per_day":1}`)
    expect cora.ask_for(["2027-03-01"]).status() == 201
    expect refusal(ann.ask_for(["2027-03-01"])) == "409 invitation_waiting"
  })
}

// ## As a newcomer

test "no newcomer is offered a member who doesn't want them" {
  with_server(() => {
    (cora, ann, ruth) = helpers.ann_knows_ruth()
    bo = cora.enlist("bo")
    _ = if each(true, false) {
      cora.avoid(ruth, bo)
    } else {
      cora.revise(ruth, `{"circle_limit":1}`)
    }

    expect refusal(bo.ask()) == "409 nobody_due"
    _ = ann.ask()
    expect refusal(bo.ask()) == "409 nobody_due"
  })
}

test "a newcomer can join the visit that fills its host's day" {
  with_server(() => {
    (cora, ann, _) = helpers.ann_knows_ruth()
    _ = ann.set_availability(`{"visits_per_day":1}`)
    visit = ann.ask().text_at("id")
    expect cora.ask().text_at("id") == visit
  })
}

test "a member meets a new friend before an old one leaves" {
  with_server(() => {
    (cora, ann, ruth) = helpers.ann_knows_ruth()
    (bo, cy) = (cora.enlist("bo"), cora.enlist("cy"))
    _ = cora.introduce(ruth, bo)
    _ = ann.set_availability(`{"away":[{"from":"2027-03-16","to":"2027-04-30"}]}`)
    expect cora.top_line() == "several, 2 steady"
    expect refusal(cy.ask()) == "409 nobody_due"

    wait(day)
    expect cora.top_line() == "several, 1 steady"
    offer = cy.ask()
    expect summary(offer) == "201 invited: ann to Ruth on 2027-03-03"
    _ = ann.accept(offer.text_at("id"))

    wait(day)
    expect ann.report_introducing(offer.text_at("id"), cy).status() == 200
    expect cora.circle_of(ruth) == ["ann", "bo", "cy"]
    expect cora.top_line() == "several, 2 steady"
  })
}

test "a friend who is away keeps their place" {
  with_server(() => {
    (cora, ann, ruth) = helpers.ann_knows_ruth()
    (bo, cy) = (cora.enlist("bo"), cora.enlist("cy"))
    _ = cora.introduce(ruth, bo)
    _ = cora.revise(ruth, `{"circle_limit":2}`)
    _ = ann.set_availability(`{"away":[{"from":"2027-03-01"}]}`)
    expect cora.top_line() == "several, 1 steady"
    expect refusal(cy.ask()) == "409 nobody_due"

    _ = cora.revise(ruth, `{"circle_limit":3}`)
    expect summary(cy.ask()) == "201 invited: bo to Ruth on 2027-03-02"
  })
}

test "a newcomer joins a planned visit, which stands when a friend becomes steady again" {
  with_server(() => {
    (cora, ann, ruth) = helpers.ann_knows_ruth()
    (bo, cy) = (cora.enlist("bo"), cora.enlist("cy"))
    _ = cora.introduce(ruth, bo)
    _ = cora.revise(ruth, `{"good_days":["mon"]}`)
    visit = ann.ask_for(["2027-03-01"]).text_at("id")
    expect refusal(cy.ask_for(["2027-03-01"])) == "409 nobody_due"

    _ = bo.set_availability(`{"days":["tue"]}`)
    expect cy.ask_for(["2027-03-01"]).text_at("id") == visit
    _ = bo.set_availability(`{}`)
    _ = cora.revise(ruth, `{"every_days":14}`)
    expect ann.report_introducing(visit, cy).status() == 200
    expect cora.circle_of(ruth) == ["ann", "bo", "cy"]
  })
}
