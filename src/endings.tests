// Scenes of a visit that ends without a report.
import server/scenarios { day, hour, kill, start, wait }
import ./helpers { refusal, with_server }

with scenarios

test "when a volunteer withdraws, the member is offered again" {
  with_server(() => {
    (cora, ann, ruth) = helpers.ann_knows_ruth()
    bo = cora.enlist("bo")
    _ = cora.introduce(ruth, bo)
    visit = ann.ask_for(["2027-03-01"]).text_at("id")
    expect bo.withdraw(visit).status() == 404
    expect ann.withdraw(visit).status() == 204
    expect refusal(ann.withdraw(visit)) == "409 ended"
    expect refusal(ann.report(visit, "visited")) == "409 canceled"
    expect cora.open_follow_ups().is_empty()
    expect bo.ask().text_at("member.id") == ruth
  })
}

test "an invitation that's declined, taken back or ignored frees the member" {
  with_server(() => {
    (cora, ann, ruth) = helpers.ann_knows_ruth()
    bo = cora.enlist("bo")
    visit = bo.ask().text_at("id")
    match each(0..3) {
      0 => expect ann.withdraw(visit).status() == 204
      1 => expect bo.withdraw(visit).status() == 204
      else => wait(4 * day)
    }

    expect bo.client.get("/visits").int_at("items.size") == 0
    expect ann.ask().text_at("member.id") == ruth
  })
}

test "a visit that a change rules out is called off, and the coordinator has to pass that on" {
  with_server(() => {
    (cora, ann, ruth) = helpers.ann_knows_ruth()
    visit = ann.ask().text_at("id")
    _ = cora.revise(ruth, `{"every_days":30,"good_days":["tue"]}`)
    expect ann.status_of(visit) == "planned"

    _ = match each(0..5) {
      0 => cora.revise(ruth, `{"good_days":["wed"]}`)
      1 => cora.revise(ruth, `{"is_paused":true}`)
      2 => cora.avoid(ruth, ann)
      3 => cora.take_out(ruth, ann)
      else => cora.set_role(ann, "waiting")
    }

    expect cora.look_up(ruth).json_at("next_visit") == "null"
    expect cora.client.get("/members/{ruth}/visits").text_at("items.0.status") == "canceled"
    expect cora.open_follow_ups() == ["called_off Ruth"]
    expect not ann.see(visit).contains("Ruth Street")
  })
}

test "a visit that nobody reports lapses, even if the server was down" {
  with_server(() => {
    (cora, ann, ruth) = helpers.ann_knows_ruth()
    visit = ann.ask_for(["2027-03-01"]).text_at("id")
    wait(62 * hour)
    expect ann.status_of(visit) == "planned"

    kill()
    wait(2 * hour)
    start([])
    wait(1m)
    expect ann.status_of(visit) == "unreported"
    expect cora.open_follow_ups() == ["unreported Ruth"]
    expect cora.look_up(ruth).json_at("last_visited") == "null"
    expect ann.ask().text_at("member.id") == ruth
  })
}
