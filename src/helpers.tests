// What the scenes share. A scene runs the real server on a simulated network, disk and clock, which
// starts on Monday 2027-03-01 just after 09:00 UTC.
import json
import server/scenarios { Reply, TestClient, anonymous, as_user }
import ./main

pub fn with_server(scene: fn()) {
  settings = ["COORDINATOR_NAME=cora", "COORDINATOR_PASSWORD=cora password"]
  scenarios.run(main.main, settings: settings, scene)
}

pub data User { id: Text, client: TestClient }

fn send_login(path: Str, name: Str) -> User {
  body = json.object().put("name", name).put("password", "{name} password").finish()
  reply = anonymous().post(path, body)
  User { id: reply.text_at("id"), client: as_user(name).with_login(reply) }
}

pub fn join(name: Str) -> User { send_login("/join", name) }
pub fn log_in(name: Str) -> User { send_login("/login", name) }

pub fn User.set_role(self, of: User, role: Str) -> Reply {
  @client.put("/people/{of.id}/role", json.object().put("role", role).finish())
}

// Someone joins, and this coordinator lets them in.
pub fn User.enlist(self, name: Str) -> User {
  volunteer = join(name)
  expect @set_role(volunteer, "volunteer").status() == 200
  volunteer
}

// A refusal's status and code, as in "409 circle_full".
pub fn refusal(reply: Reply) -> Text { "{reply.status()} {reply.text_at("error")}" }
