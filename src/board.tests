import json
import tasks
import server/scenarios { day, kill, start, wait }
import ./helpers { User, log_in, refusal, with_server }

with scenarios

test "a coordinator records a member's wishes, and changes some" {
  with_server(() => {
    cora = log_in("cora")
    ann = cora.enlist("ann")
    ruth = cora.add_member("Ruth", every_days: 14, good_days: ["tue", "sat"])
    changes = `{"notes":"Side door","wishes":{"avoid":["ID"]}}`.replace("ID", ann.id)
    expect cora.client.patch("/members/{ruth}", changes).status() == 200

    kill()
    start([])
    shown = cora.client.get("/members/{ruth}")
    expect shown.text_at("notes") == "Side door" and shown.text_at("wishes.avoid.0") == ann.id
    expect shown.int_at("wishes.every_days") == 14
    expect shown.json_at("wishes.good_days") == `["tue","sat"]`

    expect refusal(ann.client.get("/members/{ruth}")) == "403 coordinators_only"
    expect refusal(ann.revise(ruth, `{"avoid":[]}`)) == "403 coordinators_only"
  })
}

test "wishes that make no sense are refused" {
  with_server(() => {
    cora = log_in("cora")
    ruth = cora.add_member("Ruth")
    bad = [
      `{"every_days":0}`,
      `{"good_days":[]}`,
      `{"good_days":["someday"]}`,
      `{"every_days":367}`,
      `{"circle_limit":0}`,
      `{"circle_limit":101}`,
      `{"avoid":["nobody"]}`,
    ]

    for wishes in bad { expect cora.revise(ruth, wishes).status() == 400 }

    wishes = `{"every_days":7,"good_days":["mon"],"circle_limit":2,"avoid":["nobody"]}`
    profile = `{"name":"Sam","address":"2 Elm","wishes":WISHES}`.replace("WISHES", wishes)
    expect refusal(cora.client.post("/members", profile)) == "400 unknown_person"
  })
}

test "days are the congregation's own" {
  helpers.with_server_in("Pacific/Honolulu", () => {
    cora = log_in("cora")
    expect cora.look_up(cora.add_member("Ruth")).text_at("added_on") == "2027-02-28"
    expect cora.client.get("/members").int_at("items.0.days_overdue") == 0
  })
}

test "a circle stops at the member's number" {
  with_server(() => {
    cora = log_in("cora")
    (ann, bo, cy) = (cora.enlist("ann"), cora.enlist("bo"), cora.enlist("cy"))
    ruth = cora.add_member("Ruth", circle_limit: 2)
    for friend in [ann, ann, bo, bo] { expect cora.introduce(ruth, friend).status() == 200 }
    expect refusal(cora.introduce(ruth, cy)) == "409 circle_full"
    expect refusal(cora.revise(ruth, `{"circle_limit":1}`)) == "409 circle_too_large"
    expect cora.circle_of(ruth) == ["ann", "bo"]

    expect cora.take_out(ruth, ann).status() == 200
    expect cora.take_out(ruth, ann).status() == 404
    expect refusal(cy.introduce(ruth, cy)) == "403 coordinators_only"
    expect cora.introduce(ruth, cy).status() == 200
    expect cora.circle_of(ruth) == ["bo", "cy"]
  })
}

test "of two introductions at once, only one gets the last place" {
  with_server(() => {
    cora = log_in("cora")
    pair = [cora.enlist("ann"), cora.enlist("bo")]
    ruth = cora.add_member("Ruth", circle_limit: 1)
    statuses = simulate(only: [], () => {
      tasks.map_index(2, i => cora.introduce(ruth, pair[i]).status())
    })

    expect statuses.sorted() == [200, 409] and cora.circle_of(ruth).size == 1
  })
}

test "someone who is avoided, or no longer volunteers, leaves the circle and stays out" {
  with_server(() => {
    cora = log_in("cora")
    (ann, bo) = (cora.enlist("ann"), cora.enlist("bo"))
    (ruth, sam) = (cora.add_member("Ruth"), cora.add_member("Sam"))
    for id in [ruth, sam] {
      for friend in [ann, bo] { _ = cora.introduce(id, friend) }
    }

    expect cora.avoid(ruth, ann).status() == 200
    expect cora.circle_of(ruth) == ["bo"]
    expect refusal(cora.introduce(ruth, ann)) == "409 avoided"

    expect cora.set_role(bo, "waiting").status() == 200
    expect cora.circle_of(ruth).is_empty() and cora.circle_of(sam) == ["ann"]
    expect refusal(cora.introduce(ruth, bo)) == "409 not_a_volunteer"
  })
}

test "the board shows who is most overdue, and who has too few friends" {
  with_server(() => {
    (cora, ann, _) = helpers.ann_knows_ruth()
    _ = ann.report(ann.ask_for(["2027-03-01"]).text_at("id"), "visited")
    _ = cora.revise(cora.add_member("Away", every_days: 1), `{"is_paused":true}`)
    _ = cora.add_member("Forgotten", every_days: 30)
    sam = cora.add_member("Sam", every_days: 3)
    for friend in [ann, cora] { _ = cora.introduce(sam, friend) }
    wait(2 * day)
    _ = ann.ask()

    board = cora.client.get("/members")
    lines = List.filled_by(board.int_at("items.size"), i => {
      ["name", "knows"].map(field => board.text_at("items.{i}.{field}")).join(" knows ")
    })

    expect lines == [
      "Sam knows several",
      "Forgotten knows nobody",
      "Ruth knows one_person",
      "Away knows nobody",
    ]
    expect board.int_at("items.0.days_overdue") == 2 and board.int_at("items.2.days_overdue") == 0
    expect board.text_at("items.0.next_visit_on") == "2027-03-04"
    expect board.text_at("items.2.due_on") == "2027-03-08"
    expect refusal(ann.client.get("/members")) == "403 coordinators_only"
  })
}

fn avoiding(people: List<User>) -> json.Writer {
  json.object().put("avoid", people.map(person => copy person.id))
}

test "a patch can add to those whom a member avoids, but can't drop anyone" {
  with_server(() => {
    (cora, ann, ruth) = helpers.ann_knows_ruth()
    (bo, cy) = (cora.enlist("bo"), cora.enlist("cy"))
    expect cora.revise(ruth, avoiding([bo, bo]).finish()).status() == 200
    before = cora.look_up(ruth).body
    for wishes in [avoiding([cy]).put("every_days", 3).finish(), avoiding([]).finish()] {
      reply = cora.revise(ruth, wishes)
      expect refusal(reply) == "409 still_avoided" and cora.look_up(ruth).body == before
      expect reply.text_at("message").contains("DELETE /members/:id/avoid/:person")
    }

    expect cora.revise(ruth, `{"avoid":null}`).status() == 400
    expect cora.revise(ruth, `{"every_days":3}`).status() == 200
    for people in [List.filled(1, bo), [cy, bo, bo]] {
      expect cora.revise(ruth, avoiding(people).finish()).status() == 200
    }

    expect refusal(bo.ask()) == "409 nobody_due"

    expect refusal(ann.stop_avoiding(ruth, bo)) == "403 coordinators_only"
    reply = cora.stop_avoiding(ruth, bo)
    expect reply.status() == 200 and reply.json_at("wishes.avoid") == json.encode([cy.id])
    expect refusal(cora.stop_avoiding(ruth, bo)) == "404 not_found"
    offer = bo.ask()
    expect offer.status() == 201 and offer.text_at("status") == "invited"
    expect offer.text_at("host.id") == ann.id and offer.text_at("date") == "2027-03-02"
  })
}

test "dropping someone from avoid is refused after an unknown id, and before too large a circle" {
  with_server(() => {
    (cora, _, ruth) = helpers.ann_knows_ruth()
    bo = cora.enlist("bo")
    _ = [cora.introduce(ruth, cora), cora.avoid(ruth, bo)]
    expect refusal(cora.revise(ruth, `{"avoid":["nobody"]}`)) == "400 unknown_person"
    expect refusal(cora.revise(ruth, `{"avoid":[],"circle_limit":1}`)) == "409 still_avoided"
  })
}

test "of two coordinators who each add someone to avoid at once, one is told of the other" {
  with_server(() => {
    (cora, dan, ruth) = helpers.ann_knows_ruth()
    _ = cora.set_role(dan, "coordinator")
    (senders, people) = ([cora, dan], [cora.enlist("bo"), cora.enlist("cy")])
    statuses = simulate(only: [], () => {
      tasks.map_index(2, i => senders[i].avoid(ruth, people[i]).status())
    })

    expect statuses.sorted() == [200, 409]
    kept = people[if statuses[0] == 200 { 0 } else { 1 }]
    expect cora.look_up(ruth).json_at("wishes.avoid") == json.encode([kept.id])
  })
}

test "taking someone off avoid changes nothing else" {
  with_server(() => {
    (cora, ann, ruth) = helpers.ann_knows_ruth()
    (bo, sam) = (cora.enlist("bo"), cora.add_member("Sam"))
    _ = [cora.introduce(ruth, bo), cora.avoid(ruth, bo), cora.avoid(sam, bo), ann.ask()]
    before = cora.look_up(ruth).body
    expect refusal(cora.stop_avoiding("nobody", bo)) == "404 not_found"
    expect refusal(cora.stop_avoiding(ruth, ann)) == "404 not_found"

    reply = cora.stop_avoiding(ruth, bo)
    expect reply.body == before.replace(json.encode([bo.id]), "[]")
    expect cora.look_up(ruth).body == reply.body and cora.open_follow_ups().is_empty()
    expect cora.look_up(sam).text_at("wishes.avoid.0") == bo.id
  })
}

test "a patch that's refused calls off no visit, and one that doesn't name avoid keeps it" {
  with_server(() => {
    (cora, ann, ruth) = helpers.ann_knows_ruth()
    bo = cora.enlist("bo")
    _ = cora.avoid(ruth, bo)
    visit = ann.ask_for(["2027-03-02"]).text_at("id")
    expect refusal(cora.revise(ruth, `{"is_paused":true,"avoid":[]}`)) == "409 still_avoided"
    expect ann.status_of(visit) == "planned" and cora.open_follow_ups().is_empty()

    reply = cora.revise(ruth, `{"is_paused":true}`)
    expect reply.status() == 200 and reply.json_at("wishes.avoid") == json.encode([bo.id])
    expect ann.status_of(visit) == "canceled" and cora.open_follow_ups() == ["called_off Ruth"]
  })
}

test "only a coordinator is told that an id is unknown" {
  with_server(() => {
    (cora, ann, ruth) = helpers.ann_knows_ruth()
    for (caller, expected) in [(cora, "404 not_found"), (ann, "403 coordinators_only")] {
      replies = [
        caller.look_up("nobody"),
        caller.client.patch("/members/nobody", `{}`),
        caller.introduce("nobody", ann),
        caller.take_out("nobody", ann),
        caller.introduce(ruth, User { ..ann, id: "nobody" }),
        caller.client.post("/follow-ups/nobody/close", `{}`),
      ]

      for reply in replies { expect refusal(reply) == expected }
    }
  })
}

fn set_field(cora: User, member_id: Str, field: Str, text: Str) -> scenarios.Reply {
  cora.client.patch("/members/{member_id}", json.object().put(field, text).finish())
}

test "a profile's texts are limited in characters, and its name and address can't be blank" {
  with_server(() => {
    (cora, _, ruth) = helpers.ann_knows_ruth()
    for (field, most) in [("name", 100), ("address", 500), ("notes", 2_000)] {
      expect set_field(cora, ruth, field, "é".repeat(most)).status() == 200
      expect set_field(cora, ruth, field, "é".repeat(most + 1)).status() == 400
    }

    for field in ["name", "address"] { expect set_field(cora, ruth, field, " ").status() == 400 }
  })
}
