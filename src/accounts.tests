import json
import tasks
import server/scenarios { anonymous, day, kill, start, wait }
import ./helpers { User, refusal, with_server }

with scenarios

test "someone who joins is waiting, and can log in after a crash" {
  with_server(() => {
    joined = anonymous().post("/join", `{"name":"Ann Lee","password":"ann password","phone":"555"}`)
    expect joined.status() == 201 and joined.text_at("role") == "waiting"

    kill()
    start([])
    again = anonymous().post("/login", `{"name":"Ann Lee","password":"ann password"}`)
    expect again.text_at("id") == joined.text_at("id") and again.text_at("phone") == "555"
    expect anonymous().post("/login", `{"name":"Ann Lee","password":"a guess"}`).status() == 401
  })
}

test "a name is taken once, and nobody picks their own role" {
  with_server(() => {
    _ = helpers.join("ann")
    expect refusal(anonymous().post("/join", `{"name":"ann","password":"ann password"}`))
      == "409 taken"
    bold = `{"name":"bo","password":"bo password","role":"coordinator"}`
    expect anonymous().post("/join", bold).status() == 400
  })
}

test "only a coordinator lists people and lets them in" {
  with_server(() => {
    (cora, ann, bo) = (helpers.log_in("cora"), helpers.join("ann"), helpers.join("bo"))
    expect refusal(ann.set_role(ann, "volunteer")) == "403 coordinators_only"
    expect cora.set_role(ann, "volunteer").text_at("role") == "volunteer"
    expect refusal(ann.set_role(bo, "volunteer")) == "403 coordinators_only"
    expect refusal(ann.client.get("/people")) == "403 coordinators_only"
    expect cora.client.put("/people/nobody/role", `{"role":"volunteer"}`).status() == 404

    first = cora.client.get("/people?limit=2")
    expect first.int_at("items.size") == 2 and first.text_at("items.1.role") == "volunteer"
    rest = cora.client.get("/people?from={first.text_at("next")}")
    expect rest.text_at("items.0.name") == "bo" and rest.json_at("next") == "null"
  })
}

test "a coordinator is always left, even if two dismiss each other at once" {
  with_server(() => {
    pair = [helpers.log_in("cora"), helpers.join("dan")]
    expect refusal(pair[0].set_role(pair[0], "volunteer")) == "409 own_role"
    expect pair[0].set_role(pair[1], "coordinator").status() == 200
    statuses = simulate(only: [], () => {
      tasks.map_index(2, i => pair[i].set_role(pair[1 - i], "volunteer").status())
    })

    expect statuses.sorted() == [200, 403]
  })
}

test "someone who is set back to waiting can't read or change any visit of theirs" {
  with_server(() => {
    (cora, ann, ruth) = helpers.ann_knows_ruth()
    lapsed = ann.ask_for(["2027-03-01"]).text_at("id")
    wait(3 * day)
    called_off = ann.ask().text_at("id")
    expect cora.set_role(ann, "waiting").status() == 200

    for user in [ann, helpers.join("eve")] {
      for path in ["/visits", "/past-visits"] {
        expect refusal(user.client.get(path)) == "403 volunteers_only"
      }
    }

    for visit in [lapsed, called_off] {
      replies = [
        ann.see(visit),
        ann.report(visit, "visited"),
        ann.report(visit, "no_answer"),
        ann.accept(visit),
        ann.withdraw(visit),
      ]

      for reply in replies { expect refusal(reply) == "403 volunteers_only" }
    }

    expect cora.look_up(ruth).json_at("last_visited") == "null"

    // If she's let in again, she has her history back, but not her place in the circle.
    _ = cora.set_role(ann, "volunteer")
    expect ann.client.get("/past-visits").int_at("items.size") == 2
    expect cora.circle_of(ruth).is_empty()
  })
}

test "someone who can still visit keeps their circles and visits when their role is set" {
  with_server(() => {
    (cora, ann, ruth) = helpers.ann_knows_ruth()
    visit = ann.ask().text_at("id")
    for role in ["volunteer", "coordinator", "coordinator", "volunteer"] {
      expect cora.set_role(ann, role).text_at("role") == role
      expect cora.circle_of(ruth) == ["ann"] and ann.status_of(visit) == "planned"
    }

    expect cora.open_follow_ups().is_empty()
  })
}

test "a restart doesn't give the first coordinator their role back" {
  with_server(() => {
    (cora, dan) = (helpers.log_in("cora"), helpers.join("dan"))
    _ = cora.set_role(dan, "coordinator")
    _ = dan.set_role(cora, "volunteer")
    kill()
    start([])
    expect refusal(helpers.log_in("cora").client.get("/members")) == "403 coordinators_only"
  })
}

test "a token lasts 30 days, however often it's used" {
  with_server(() => {
    cora = helpers.log_in("cora")
    wait(29 * day)
    expect cora.client.get("/members").status() == 200
    wait(day + 1m)
    expect cora.client.get("/members").status() == 401
    expect helpers.log_in("cora").client.get("/members").status() == 200
  })
}

test "a token stops working once its owner logs out" {
  with_server(() => {
    cora = helpers.log_in("cora")
    expect cora.client.post("/logout", "").status() == 204
    expect cora.client.get("/members").status() == 401
  })
}

test "a 21st token ends the one that was least recently used" {
  with_server(() => {
    var sessions: List<User> = [helpers.log_in("cora").enlist("ann")]
    for _ in 0..19 { sessions.push(helpers.log_in("ann")) }
    expect sessions[0].client.get("/visits").status() == 200
    sessions.push(helpers.log_in("ann"))
    for at, ann in sessions {
      expect ann.client.get("/visits").status() == if at == 1 { 401 } else { 200 }
    }
  })
}

test "the settings can add another coordinator, but can't promote someone who has an account" {
  with_server(() => {
    (cora, ann, _) = helpers.ann_knows_ruth()
    start(["COORDINATOR_NAME=dan", "COORDINATOR_PASSWORD=dan password"])
    for user in [cora, helpers.log_in("dan")] { expect user.client.get("/people").status() == 200 }

    start(["COORDINATOR_NAME=ann", "COORDINATOR_PASSWORD=ann password"])
    expect ann.client.get("/visits").status() == 200
    expect refusal(helpers.log_in("ann").client.get("/people")) == "403 coordinators_only"
  })
}

test "a phone number has at most 40 characters" {
  with_server(() => {
    for (size, status) in [(41, 400), (40, 201)] {
      dee = json.object().put("name", "dee").put("password", "dee password")
      expect anonymous().post("/join", dee.put("phone", "5".repeat(size)).finish()).status()
        == status
    }
  })
}

test "a page's limit is from 1 to 200" {
  with_server(() => {
    cora = helpers.log_in("cora")
    for (limit, status) in [(0, 400), (1, 200), (200, 200), (201, 400)] {
      expect cora.client.get("/people?limit={limit}").status() == status
    }
  })
}
