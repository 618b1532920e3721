// Scenes of retrying a request for a visit, or an acceptance.
import server/scenarios { wait }
import ./helpers { refusal, summary, with_server }

with scenarios

test "a retry books nothing more, and gets the same reply while nothing has changed" {
  with_server(() => {
    (cora, ann, _) = helpers.ann_knows_ruth()
    _ = cora.introduce(cora.add_member("Sam"), ann)
    first = ann.with_key().ask()
    again = ann.with_key().ask()
    expect again.status() == 201 and again.body == first.body
    expect again.text_at("member.address") == "1 Ruth Street" and again.contains("x-already-done")
    expect ann.client.get("/visits").int_at("items.size") == 1
  })
}

test "a retry shows a visit that has ended as it is now, without the address or notes" {
  with_server(() => {
    (cora, ann, ruth) = helpers.ann_knows_ruth()
    _ = cora.client.patch("/members/{ruth}", `{"notes":"Key in pot"}`)
    visit = ann.with_key().ask().text_at("id")
    status = each("canceled", "no_answer")
    _ = if status == "canceled" { cora.avoid(ruth, ann) } else { ann.report(visit, status) }

    again = ann.with_key().ask()
    expect again.status() == 201 and again.text_at("id") == visit
    expect again.text_at("status") == status
    expect not again.contains("Ruth Street") and not again.contains("Key in pot")
  })
}

test "a retry sends neither a host nor a newcomer on a joint visit that was called off" {
  with_server(() => {
    (cora, ann, ruth) = helpers.ann_knows_ruth()
    bo = cora.enlist("bo")
    visit = bo.with_key().ask().text_at("id")
    expect ann.with_key().accept(visit).contains("Ruth Street")
    _ = cora.avoid(ruth, ann)

    again = ann.with_key().accept(visit)
    expect again.status() == 200 and again.text_at("status") == "canceled"
    expect not again.contains("Ruth Street")
    expect bo.with_key().ask().text_at("status") == "canceled"
  })
}

test "a retry doesn't show a newcomer the visit that they've left, or put them back on it" {
  with_server(() => {
    (cora, ann, _) = helpers.ann_knows_ruth()
    bo = cora.enlist("bo")
    visit = ann.ask().text_at("id")
    _ = bo.with_key().ask()
    expect bo.withdraw(visit).status() == 204
    expect bo.with_key().ask().status() == 404
    expect ann.see(visit).json_at("newcomer") == "null"
  })
}

test "a retry shows nothing to someone who has lost their role" {
  with_server(() => {
    (cora, ann, ruth) = helpers.ann_knows_ruth()
    dan = helpers.join("dan")
    _ = cora.set_role(dan, "coordinator")
    expect ann.with_key().ask().contains("Ruth Street")
    expect dan.with_key().revise(ruth, `{"every_days":3}`).contains("Ruth Street")
    _ = cora.set_role(ann, "waiting")
    _ = cora.set_role(dan, "volunteer")

    expect refusal(ann.with_key().ask()) == "409 already_done"
    expect refusal(dan.with_key().revise(ruth, `{"every_days":3}`)) == "409 already_done"
  })
}

test "a retry is done afresh once its key is over a day old" {
  with_server(() => {
    (cora, ann, _) = helpers.ann_knows_ruth()
    _ = cora.introduce(cora.add_member("Sam"), ann)
    first = ann.with_key().ask()
    expect summary(first) == "201 planned: ann to Ruth on 2027-03-02"

    wait(23h)
    again = ann.with_key().ask()
    expect again.status() == 201 and again.body == first.body

    wait(2h)
    expect summary(ann.with_key().ask()) == "201 planned: ann to Sam on 2027-03-03"
  })
}
