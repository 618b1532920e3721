import tasks
import server/scenarios { anonymous, kill, start }
import ./helpers { refusal, with_server }

with scenarios

test "someone who joins is waiting, and can log in after a crash" {
  with_server(() => {
    joined = anonymous().post("/join", `{"name":"Ann Lee","password":"ann password","phone":"555"}`)
    expect joined.status() == 201 and joined.text_at("role") == "waiting"

    kill()
    start([])
    again = anonymous().post("/login", `{"name":"Ann Lee","password":"ann password"}`)
    expect again.text_at("id") == joined.text_at("id") and again.text_at("phone") == "555"
    expect anonymous().post("/login", `{"name":"Ann Lee","password":"a guess"}`).status() == 401
  })
}

test "a name is taken once, and nobody picks their own role" {
  with_server(() => {
    _ = helpers.join("ann")
    expect refusal(anonymous().post("/join", `{"name":"ann","password":"ann password"}`))
      == "409 taken"
    bold = `{"name":"bo","password":"bo password","role":"coordinator"}`
    expect anonymous().post("/join", bold).status() == 400
  })
}

test "only a coordinator lists people and lets them in" {
  with_server(() => {
    (cora, ann, bo) = (helpers.log_in("cora"), helpers.join("ann"), helpers.join("bo"))
    expect refusal(ann.set_role(ann, "volunteer")) == "403 coordinators_only"
    expect cora.set_role(ann, "volunteer").text_at("role") == "volunteer"
    expect refusal(ann.set_role(bo, "volunteer")) == "403 coordinators_only"
    expect refusal(ann.client.get("/people")) == "403 coordinators_only"
    expect cora.client.put("/people/nobody/role", `{"role":"volunteer"}`).status() == 404

    first = cora.client.get("/people?limit=2")
    expect first.int_at("items.size") == 2 and first.text_at("items.1.role") == "volunteer"
    rest = cora.client.get("/people?from={first.text_at("next")}")
    expect rest.text_at("items.0.name") == "bo" and rest.json_at("next") == "null"
  })
}

test "a coordinator is always left, even if two dismiss each other at once" {
  with_server(() => {
    pair = [helpers.log_in("cora"), helpers.join("dan")]
    expect refusal(pair[0].set_role(pair[0], "volunteer")) == "409 own_role"
    expect pair[0].set_role(pair[1], "coordinator").status() == 200
    statuses = simulate(only: [], () => {
      tasks.map_index(2, i => pair[i].set_role(pair[1 - i], "volunteer").status())
    })

    expect statuses.sorted() == [200, 403]
  })
}
