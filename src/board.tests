import server/scenarios { kill, start }
import ./helpers { log_in, refusal, with_server }

with scenarios

test "a coordinator records a member's wishes, and changes some" {
  with_server(() => {
    cora = log_in("cora")
    ann = cora.enlist("ann")
    ruth = cora.add_member("Ruth", every_days: 14, good_days: ["tue", "sat"])
    changes = `{"notes":"Side door","wishes":{"avoid":["ID"]}}`.replace("ID", ann.id)
    expect cora.client.patch("/members/{ruth}", changes).status() == 200

    kill()
    start([])
    shown = cora.client.get("/members/{ruth}")
    expect shown.text_at("notes") == "Side door" and shown.text_at("wishes.avoid.0") == ann.id
    expect shown.int_at("wishes.every_days") == 14
    expect shown.json_at("wishes.good_days") == `["tue","sat"]`

    expect refusal(ann.client.get("/members/{ruth}")) == "403 coordinators_only"
    expect refusal(ann.revise(ruth, `{"avoid":[]}`)) == "403 coordinators_only"
  })
}

test "wishes that make no sense are refused" {
  with_server(() => {
    cora = log_in("cora")
    ruth = cora.add_member("Ruth")
    bad = [
      `{"every_days":0}`,
      `{"good_days":[]}`,
      `{"good_days":["someday"]}`,
      `{"circle_limit":0}`,
      `{"avoid":["nobody"]}`,
    ]

    for wishes in bad { expect cora.revise(ruth, wishes).status() == 400 }
  })
}

test "days are the congregation's own" {
  helpers.with_server_in("Pacific/Honolulu", () => {
    cora = log_in("cora")
    expect cora.look_up(cora.add_member("Ruth")).text_at("added_on") == "2027-02-28"
  })
}
