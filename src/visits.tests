import tasks
import server/scenarios { day, wait }
import ./helpers { log_in, refusal, with_server }

with scenarios

test "a volunteer is offered only members whom they've been introduced to" {
  with_server(() => {
    cora = log_in("cora")
    (ann, bo) = (cora.enlist("ann"), cora.enlist("bo"))
    ruth = cora.add_member("Ruth", circle_limit: 1)
    expect refusal(ann.ask()) == "409 nobody_due"
    expect refusal(helpers.join("eve").ask()) == "403 volunteers_only"

    _ = cora.introduce(ruth, ann)
    expect refusal(bo.ask()) == "409 nobody_due"
    visit = ann.ask()
    expect visit.status() == 201 and visit.text_at("date") == "2027-03-02"
    expect visit.text_at("member.address") == "1 Ruth Street"
    expect ann.client.get("/visits").json_at("items.0") == visit.body
    expect bo.client.get("/visits").int_at("items.size") == 0
  })
}

test "the most overdue member comes first, measured against their own wishes" {
  with_server(() => {
    cora = log_in("cora")
    ann = cora.enlist("ann")
    _ = cora.introduce(cora.add_member("Monthly", every_days: 30), ann)
    wait(3 * day)
    for name in ["Weekly", "Weekly too"] { _ = cora.introduce(cora.add_member(name), ann) }
    _ = cora.introduce(cora.add_member("Yearly", every_days: 365), ann)
    wait(7 * day)
    offered = List.filled_by(4, _ => ann.ask().text_at("member.name"))
    expect offered == ["Weekly", "Weekly too", "Monthly", "Yearly"]
    expect refusal(ann.ask()) == "409 nobody_due"
  })
}

test "a visit is on the first date that suits them both, within a week" {
  with_server(() => {
    cora = log_in("cora")
    ann = cora.enlist("ann")
    _ = cora.introduce(cora.add_member("Ruth", good_days: ["wed", "sun"]), ann)
    expect refusal(ann.ask_for(["2027-03-01", "2027-03-08"])) == "409 nobody_due"
    for date in ["2027-02-28", "2027-03-09", "9999-12-31"] {
      expect refusal(ann.ask_for([date])) == "400 bad_dates"
    }

    expect ann.ask_for([]).status() == 400
    expect ann.ask_for(["2027-03-07", "2027-03-03", "2027-03-02"]).text_at("date") == "2027-03-03"
  })
}

test "a member who has paused their visits isn't offered" {
  with_server(() => {
    cora = log_in("cora")
    ruth = cora.add_member("Ruth")
    _ = cora.introduce(ruth, cora)
    _ = cora.revise(ruth, `{"is_paused":true}`)
    expect refusal(cora.ask()) == "409 nobody_due"
    _ = cora.revise(ruth, `{"is_paused":false}`)
    expect cora.ask().status() == 201
  })
}

test "of two friends who ask at once, only one gets the visit" {
  with_server(() => {
    cora = log_in("cora")
    pair = [cora.enlist("ann"), cora.enlist("bo")]
    ruth = cora.add_member("Ruth")
    for friend in pair { _ = cora.introduce(ruth, friend) }
    statuses = simulate(only: [], () => tasks.map_index(2, i => pair[i].ask().status()))
    expect statuses.sorted() == [201, 409]
  })
}
