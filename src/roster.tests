// Scenes of which friends a member can count on.
import server/scenarios { day, wait }
import ./helpers { refusal, summary, with_server }

with scenarios

test "a newcomer can join the visit that fills its host's day" {
  with_server(() => {
    (cora, ann, _) = helpers.ann_knows_ruth()
    _ = ann.set_availability(`{"visits_per_day":1}`)
    visit = ann.ask().text_at("id")
    expect cora.ask().text_at("id") == visit
  })
}

// ## Steady friends

test "a member meets a new friend before an old one leaves" {
  with_server(() => {
    (cora, ann, ruth) = helpers.ann_knows_ruth()
    (bo, cy) = (cora.enlist("bo"), cora.enlist("cy"))
    _ = cora.introduce(ruth, bo)
    _ = ann.set_availability(`{"away":[{"from":"2027-03-16","to":"2027-04-30"}]}`)
    expect cora.top_line() == "several, 2 steady"
    expect refusal(cy.ask()) == "409 nobody_due"

    wait(day)
    expect cora.top_line() == "several, 1 steady"
    offer = cy.ask()
    expect summary(offer) == "201 invited: ann to Ruth on 2027-03-03"
    _ = ann.accept(offer.text_at("id"))

    wait(day)
    expect ann.report_introducing(offer.text_at("id"), cy).status() == 200
    expect cora.circle_of(ruth) == ["ann", "bo", "cy"]
    expect cora.top_line() == "several, 2 steady"
  })
}

test "a friend who is away keeps their place" {
  with_server(() => {
    (cora, ann, ruth) = helpers.ann_knows_ruth()
    (bo, cy) = (cora.enlist("bo"), cora.enlist("cy"))
    _ = cora.introduce(ruth, bo)
    _ = cora.revise(ruth, `{"circle_limit":2}`)
    _ = ann.set_availability(`{"away":[{"from":"2027-03-01"}]}`)
    expect cora.top_line() == "several, 1 steady"
    expect refusal(cy.ask()) == "409 nobody_due"

    _ = cora.revise(ruth, `{"circle_limit":3}`)
    expect summary(cy.ask()) == "201 invited: bo to Ruth on 2027-03-02"
  })
}

test "a newcomer joins a planned visit, which stands when a friend becomes steady again" {
  with_server(() => {
    (cora, ann, ruth) = helpers.ann_knows_ruth()
    (bo, cy) = (cora.enlist("bo"), cora.enlist("cy"))
    _ = cora.introduce(ruth, bo)
    _ = cora.revise(ruth, `{"good_days":["mon"]}`)
    visit = ann.ask_for(["2027-03-01"]).text_at("id")
    expect refusal(cy.ask_for(["2027-03-01"])) == "409 nobody_due"

    _ = bo.set_availability(`{"days":["tue"]}`)
    expect cy.ask_for(["2027-03-01"]).text_at("id") == visit
    _ = bo.set_availability(`{}`)
    _ = cora.revise(ruth, `{"every_days":14}`)
    expect ann.report_introducing(visit, cy).status() == 200
    expect cora.circle_of(ruth) == ["ann", "bo", "cy"]
  })
}

// ## Cover

test "the board follows a friend's spans and days, and the member's wishes" {
  with_server(() => {
    (cora, ann, ruth) = helpers.ann_knows_ruth()
    spans = `{"away":[{"from":"2027-03-01","to":"2027-03-10"},{"from":"2027-03-05","to":"END"}]}`
    _ = ann.set_availability(spans.replace("END", "2027-03-13"))
    expect cora.top_line() == "one_person, 1 steady"
    _ = ann.set_availability(spans.replace("END", "2027-03-14"))
    expect cora.top_line() == "one_person, 0 steady, needs cover"
    _ = ann.set_availability(`{"days":["mon"]}`)
    expect cora.top_line() == "one_person, 1 steady"
    _ = cora.revise(ruth, `{"good_days":["sun"]}`)
    expect cora.top_line() == "one_person, 0 steady, needs cover"
    _ = cora.revise(ruth, `{"is_paused":true}`)
    expect cora.top_line() == "one_person, 0 steady"
  })
}

test "cover is counted from the due date, or from today once that has passed" {
  with_server(() => {
    (cora, ann, _) = helpers.ann_knows_ruth()
    _ = ann.report(ann.ask_for(["2027-03-01"]).text_at("id"), "visited")
    _ = ann.set_availability(`{"away":[{"from":"2027-03-08","to":"2027-03-21"}]}`)
    expect cora.top_line() == "one_person, 0 steady, needs cover"
    wait(8 * day)
    expect cora.top_line() == "one_person, 1 steady"
  })
}

test "a member who knows nobody needs cover" {
  with_server(() => {
    cora = helpers.log_in("cora")
    _ = cora.add_member("Ruth")
    expect cora.top_line() == "nobody, 0 steady, needs cover"
  })
}

test "a friend who is full or has withdrawn still counts on the board" {
  with_server(() => {
    (cora, ann, _) = helpers.ann_knows_ruth()
    _ = ann.set_availability(
      `{"away":[{"from":"2027-03-02","to":"2027-03-14"}],"visits_per_day":1}`
    )
    _ = ann.withdraw(ann.ask_for(["2027-03-01"]).text_at("id"))
    expect ann.ask_for(["2027-03-01"]).status() == 201
    expect cora.top_line() == "one_person, 1 steady"
  })
}
