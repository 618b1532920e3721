// What the scenes share. A scene runs the real server on a simulated network, disk and clock, which
// starts on Monday 2027-03-01 just after 09:00 UTC.
import json
import server/scenarios { Reply, TestClient, anonymous, as_user }
import ./main

pub const monday = "2027-03-01"
pub const tuesday = "2027-03-02"

pub fn with_server(scene: fn()) { with_server_in("UTC", scene) }

pub fn with_server_in(zone: Str, scene: fn()) {
  scenarios.run(
    main.main,
    settings: ["COORDINATOR_NAME=cora", "COORDINATOR_PASSWORD=cora password", "TIME_ZONE={zone}"],
    scene,
  )
}

pub data User { id: Text, client: TestClient }

fn send_login(path: Str, name: Str) -> User {
  body = json.object().put("name", name).put("password", "{name} password").finish()
  reply = anonymous().post(path, body)
  User { id: reply.text_at("id"), client: as_user(name).with_login(reply) }
}

pub fn join(name: Str) -> User { send_login("/join", name) }
pub fn log_in(name: Str) -> User { send_login("/login", name) }

// The same user, who now sends one idempotency key each time, so that a second write is a retry.
pub fn User.with_key(self, key: Str = "the-same-key") -> User {
  User { id: @id, client: @client.with_header("idempotency-key", key) }
}

pub fn User.set_role(self, of: User, role: Str) -> Reply {
  @client.put("/people/{of.id}/role", json.object().put("role", role).finish())
}

// Someone joins, and this coordinator lets them in.
pub fn User.enlist(self, name: Str) -> User {
  volunteer = join(name)
  expect @set_role(volunteer, "volunteer").status() == 200
  volunteer
}

pub fn User.availability_of(self, person: User) -> Reply {
  @client.get("/people/{person.id}/availability")
}

pub fn User.set_availability_of(self, person: User, availability: Str) -> Reply {
  @client.put("/people/{person.id}/availability", availability)
}

// Sets their own availability.
pub fn User.set_availability(self, availability: Str) -> Reply {
  @set_availability_of(self, availability)
}

const any_day: List<Text> = ["mon", "tue", "wed", "thu", "fri", "sat", "sun"]

// Returns the new member's id.
pub fn User.add_member(
  self,
  name: Str,
  every_days: Int = 7,
  good_days: List<Text> = any_day,
  circle_limit: Int = 3,
) -> Text {
  wishes = json.object()
    .put("every_days", every_days)
    .put("good_days", good_days)
    .put("circle_limit", circle_limit)
  profile = json.object().put("name", name).put("address", "1 {name} Street")
  @client.post("/members", profile.object("wishes", wishes).finish()).text_at("id")
}

pub fn User.look_up(self, member_id: Str) -> Reply { @client.get("/members/{member_id}") }

pub fn User.revise(self, member_id: Str, wishes: Str) -> Reply {
  @client.patch("/members/{member_id}", "\{\"wishes\":{wishes}}")
}

pub fn User.introduce(self, member_id: Str, to: User) -> Reply {
  @client.put("/members/{member_id}/circle/{to.id}", "")
}

pub fn User.take_out(self, member_id: Str, friend: User) -> Reply {
  @client.delete("/members/{member_id}/circle/{friend.id}")
}

// The names in a member's circle.
pub fn User.circle_of(self, member_id: Str) -> List<Text> {
  shown = @look_up(member_id)
  List.filled_by(shown.int_at("circle.size"), i => shown.text_at("circle.{i}.name"))
}

pub fn User.avoid(self, member_id: Str, person: User) -> Reply {
  @revise(member_id, json.object().put("avoid", [person.id]).finish())
}

pub fn User.stop_avoiding(self, member_id: Str, person: User) -> Reply {
  @client.delete("/members/{member_id}/avoid/{person.id}")
}

pub fn User.ask(self) -> Reply { @client.post("/visits", `{}`) }

pub fn User.ask_for(self, dates: List<Text>) -> Reply {
  @client.post("/visits", json.object().put("dates", dates).finish())
}

pub fn User.report(self, visit_id: Str, outcome: Str) -> Reply {
  @client.post("/visits/{visit_id}/report", json.object().put("outcome", outcome).finish())
}

pub fn User.report_noting(self, visit_id: Str, outcome: Str, note: Str) -> Reply {
  body = json.object().put("outcome", outcome).put("note", note).finish()
  @client.post("/visits/{visit_id}/report", body)
}

pub fn User.report_concern(self, visit_id: Str, note: Str, introducing: User? = none) -> Reply {
  var body = json.object().put("outcome", "visited").put("concern", true).put("note", note)
  if introducing is some(newcomer) { body = body.put("introduced", newcomer.id) }
  @client.post("/visits/{visit_id}/report", body.finish())
}

pub fn User.report_introducing(
  self,
  visit_id: Str,
  newcomer: User,
  outcome: Str = "visited",
) -> Reply {
  body = json.object().put("outcome", outcome).put("introduced", newcomer.id).finish()
  @client.post("/visits/{visit_id}/report", body)
}

pub fn User.accept(self, visit_id: Str) -> Reply { @client.post("/visits/{visit_id}/accept", "") }

pub fn User.withdraw(self, visit_id: Str) -> Reply {
  @client.post("/visits/{visit_id}/withdraw", "")
}

pub fn User.set_host(self, visit_id: Str, host: User) -> Reply {
  @client.put("/visits/{visit_id}/host", json.object().put("host", host.id).finish())
}

pub fn User.see(self, visit_id: Str) -> Reply { @client.get("/visits/{visit_id}") }
pub fn User.status_of(self, visit_id: Str) -> Text { @see(visit_id).text_at("status") }

// The board's first line, as in "several, 1 steady, needs cover".
pub fn User.top_line(self) -> Text {
  board = @client.get("/members")
  cover = if board.json_at("items.0.needs_cover") == "true" { ", needs cover" } else { "" }
  "{board.text_at("items.0.knows")}, {board.int_at("items.0.steady_friends")} steady{cover}"
}

// Each one's reason and member, as in "no_answer Ruth".
pub fn User.open_follow_ups(self) -> List<Text> {
  page = @client.get("/follow-ups")
  List.filled_by(page.int_at("items.size"), i => {
    "{page.text_at("items.{i}.reason")} {page.text_at("items.{i}.visit.member.name")}"
  })
}

// The open follow-ups with their senders and notes, as in "concern by ann: She had fallen".
pub fn User.warnings(self) -> List<Text> {
  page = @client.get("/follow-ups")
  List.filled_by(page.int_at("items.size"), i => {
    has_sender = page.json_at("items.{i}.raised_by") != "null"
    sender = if has_sender { page.text_at("items.{i}.raised_by.name") } else { "nobody" }
    "{page.text_at("items.{i}.reason")} by {sender}: {page.text_at("items.{i}.note")}"
  })
}

// Returns Cora, Ann and Ruth's id. Ruth would like a weekly visit, and knows only Ann.
pub fn ann_knows_ruth() -> (User, User, Text) {
  cora = log_in("cora")
  (ann, ruth) = (cora.enlist("ann"), cora.add_member("Ruth"))
  expect cora.introduce(ruth, ann).status() == 200
  (cora, ann, ruth)
}

// Ann is to visit Ruth, with Bo as the newcomer.
pub data JointVisit { cora: User, ann: User, bo: User, ruth: Text, visit: Text }

pub type Visitor = host | newcomer

// If Ann asks first, Bo joins her visit. If Bo does, she accepts his invitation.
pub fn joint_visit(date: Text = monday, first_to_ask: Visitor = :newcomer) -> JointVisit {
  (cora, ann, ruth) = ann_knows_ruth()
  bo = cora.enlist("bo")
  asker = if first_to_ask is :host { ann } else { bo }
  visit = asker.ask_for([date]).text_at("id")
  match first_to_ask {
    :host => expect bo.ask_for([date]).text_at("id") == visit
    :newcomer => expect ann.accept(visit).status() == 200
  }

  JointVisit { cora, ann, bo, ruth, visit }
}

// A refusal's status and code, as in "409 circle_full".
pub fn refusal(reply: Reply) -> Text { "{reply.status()} {reply.text_at("error")}" }

// A reply's visit, as in "201 invited: ann to Ruth on 2027-03-02", or else its refusal.
pub fn summary(reply: Reply) -> Text {
  if reply.status() >= 400 { return refusal(reply) }
  who = "{reply.text_at("host.name")} to {reply.text_at("member.name")}"
  "{reply.status()} {reply.text_at("status")}: {who} on {reply.text_at("date")}"
}
