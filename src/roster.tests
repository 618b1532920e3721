// Scenes of what the board says of a member's steady friends, and whether they need cover.
import server/scenarios { day, wait }
import ./helpers { with_server }

with scenarios

test "the board follows a friend's spans and days, and the member's wishes" {
  with_server(() => {
    (cora, ann, ruth) = helpers.ann_knows_ruth()
    spans = `{"away":[{"from":"2027-03-01","to":"2027-03-10"},{"from":"2027-03-05","to":"END"}]}`
    _ = ann.set_availability(spans.replace("END", "2027-03-13"))
    expect cora.top_line() == "one_person, 1 steady"
    _ = ann.set_availability(spans.replace("END", "2027-03-14"))
    expect cora.top_line() == "one_person, 0 steady, needs cover"
    _ = ann.set_availability(`{"days":["mon"]}`)
    expect cora.top_line() == "one_person, 1 steady"
    _ = cora.revise(ruth, `{"good_days":["sun"]}`)
    expect cora.top_line() == "one_person, 0 steady, needs cover"
    _ = cora.revise(ruth, `{"is_paused":true}`)
    expect cora.top_line() == "one_person, 0 steady"
  })
}

test "cover is counted from the due date, or from today once that has passed" {
  with_server(() => {
    (cora, ann, _) = helpers.ann_knows_ruth()
    _ = ann.report(ann.ask_for(["2027-03-01"]).text_at("id"), "visited")
    _ = ann.set_availability(`{"away":[{"from":"2027-03-08","to":"2027-03-21"}]}`)
    expect cora.top_line() == "one_person, 0 steady, needs cover"
    wait(8 * day)
    expect cora.top_line() == "one_person, 1 steady"
  })
}

test "a member who knows nobody needs cover" {
  with_server(() => {
    cora = helpers.log_in("cora")
    _ = cora.add_member("Ruth")
    expect cora.top_line() == "nobody, 0 steady, needs cover"
  })
}

test "a friend who is full or has withdrawn still counts on the board" {
  with_server(() => {
    (cora, ann, _) = helpers.ann_knows_ruth()
    _ = ann.set_availability(
      `{"away":[{"from":"2027-03-02","to":"2027-03-14"}],"visits_per_day":1}`
    )
    _ = ann.withdraw(ann.ask_for(["2027-03-01"]).text_at("id"))
    expect ann.ask_for(["2027-03-01"]).status() == 201
    expect cora.top_line() == "one_person, 1 steady"
  })
}
