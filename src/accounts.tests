import server/scenarios { anonymous, kill, start }
import ./helpers { refusal, with_server }

with scenarios

test "someone who joins is waiting, and can log in after a crash" {
  with_server(() => {
    joined = anonymous().post("/join", `{"name":"Ann Lee","password":"ann password","phone":"555"}`)
    expect joined.status() == 201 and joined.text_at("role") == "waiting"

    kill()
    start([])
    again = anonymous().post("/login", `{"name":"Ann Lee","password":"ann password"}`)
    expect again.text_at("id") == joined.text_at("id") and again.text_at("phone") == "555"
    expect anonymous().post("/login", `{"name":"Ann Lee","password":"a guess"}`).status() == 401
  })
}

test "a name is taken once, and nobody picks their own role" {
  with_server(() => {
    _ = helpers.join("ann")
    expect refusal(anonymous().post("/join", `{"name":"ann","password":"ann password"}`))
      == "409 taken"
    bold = `{"name":"bo","password":"bo password","role":"coordinator"}`
    expect anonymous().post("/join", bold).status() == 400
  })
}
