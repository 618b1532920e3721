// Tries the built server on real sockets and files, with a full board of the largest profiles, and
// many of the longest warnings.
import exec
import json { Json }
import settings
import tasks
import web

const max_members = 2_000
const max_listed = 100  // in a circle, and among those whom a member avoids
const max_page = 200

data Session is Json { id: Text, token: Text }
data Row is Json { id: Text }
data Rows is Json { items: List<Row> }
data Visit is Json { id: Text, status: Text, member: Row }
data FollowUp { raised_by: Row?, note: Text }
data FollowUps is Json { items: List<FollowUp>, next: Text? }

// Starts the server, and waits until it says that it's ready.
fn start() -> exec.Child {
  program = settings.program("PROGRAM") else panic("PROGRAM isn't set")
  options = exec.Start {
    output: :pipe,
    overrides: exec.any_environment(),
    settings: [
      exec.EnvVar { name: "COORDINATOR_NAME", value: "cora" },
      exec.EnvVar { name: "COORDINATOR_PASSWORD", value: "a long password" },
    ],
  }

  :started(server) = exec.start(program, options) else panic("the server didn't start")
  if Exec.stream(server, :output)?.next() is none { panic("the server didn't start") }
  server
}

data User { id: Text, api: web.Client }

fn sign_in(path: Url, name: Str) -> User {
  url = settings.url("URL") else panic("URL isn't set")
  login = json.object().put("name", name).put("password", "a long password").finish()
  session = web.Client { site: web.site(url) }.post_json<Session>(path, login)
  auth = web.bearer_from_secret(copy session.token, url)
  User { id: session.id, api: web.Client { site: web.site(url), auth } }
}

fn User.set_role(self, of: User, role: Str) {
  body = json.object().put("role", role).finish()
  _ = @api.request("/people/{of.id}/role", web.Request { method: "PUT", body: :json(body) })
}

fn User.introduce(self, member_id: Str, to: User) {
  _ = @api.request("/members/{member_id}/circle/{to.id}", web.Request { method: "PUT" })
}

fn User.set_host(self, visit_id: Str, host: User) {
  body = json.object().put("host", host.id).finish()
  _ = @api.request("/visits/{visit_id}/host", web.Request { method: "PUT", body: :json(body) })
}

fn User.delete(self, path: Url) { _ = @api.request(path, web.Request { method: "DELETE" }) }

fn User.send_status(self, method: Str, path: Url, body: Str) -> Int? {
  @api.send(path, web.Request { method, body: :json(body) }).status()
}

// It's none unless this list has exactly one item.
fn User.only_id_in(self, path: Url) -> Text? {
  [item] = @api.get_json<Rows>(path).items else return none
  item.id
}

fn largest_profile(avoid: List<Text>) -> Text {
  days: List<Text> = ["mon", "tue", "wed", "thu", "fri", "sat", "sun"]
  wishes = json.object()
    .put("every_days", 366)
    .put("good_days", days)
    .put("circle_limit", max_listed)
    .put("avoid", avoid)
  json.object()
    .put("name", "🌷".repeat(100))
    .put("address", "🏠".repeat(500))
    .put("notes", "🫖".repeat(2_000))
    .object("wishes", wishes)
    .finish()
}

fn timed<E>(step: Str, run: fn() fails E) {
  began = Clock.monotonic()
  run()
  Console.print("{step}: {Clock.monotonic() - began}")
}

// Returns the id of the first member, whose circle is full. All the others know only its first
// friend.
fn fill_board(cora: User, friends: [User], avoided: [User]) -> Text {
  profile = largest_profile(avoided.map(person => copy person.id))
  first = cora.api.post_json<Row>("/members", profile).id
  for friend in friends { cora.introduce(first, friend) }
  timed("filling the board", () => {
    _ = tasks.map_index(max_members - 1, max_tasks: 8, _ => {
      cora.introduce(cora.api.post_json<Row>("/members", profile).id, friends[0])
    })
  })

  if cora.send_status("POST", "/members", profile) != some(409) { panic("the board has no limit") }
  first
}

// Bo books the one member whom he knows, and then invites Ann to bring him to another.
fn ask_twice(bo: User, member_id: Str) {
  timed("two offers", () => {
    if bo.api.post_json<Visit>("/visits", `{}`).member.id != member_id {
      panic("someone was skipped")
    }

    if bo.api.post_json<Visit>("/visits", `{}`).status != "invited" { panic("Bo went alone") }
  })
}

fn read_board(cora: User) {
  timed("the board", () => {
    if cora.api.get_json<Rows>("/members").items.size != max_members { panic("a member is lost") }
  })
}

// The visit goes to each of them in turn, and then back to its host. So they've all left it.
fn send_stand_ins(cora: User, visit_id: Str, host: User, stand_ins: [User]) {
  timed("sending each of a full circle as a stand-in", () => {
    for friend in stand_ins { cora.set_host(visit_id, friend) }
    if not host.api.get_json<Rows>("/visits").items.is_empty() { panic("the host wasn't replaced") }
    cora.set_host(visit_id, host)
  })
}

// The host's first knock is taken as the visit's report, and the rest are passed on.
fn send_longest_warnings(cora: User, host: User, visit_id: Str) {
  note = "🚪".repeat(2_000)
  knock = json.object().put("outcome", "no_answer").put("note", note).finish()
  timed("sending warnings", () => {
    for i in 0..max_page {
      request = web.Request { method: "POST", body: :json(knock) }
      status = host.api.send("/visits/{visit_id}/report", request).status()
      if status != some(if i == 0 { 200 } else { 202 }) { panic("a warning was mishandled") }
    }
  })

  // The store ends a page early when its items are this large.
  timed("reading them", () => {
    var listed = List<FollowUp>(), next: Text? = ""
    while next is some(from) {
      page = cora.api.get_json<FollowUps>("/follow-ups?limit={max_page}&from={from}")
      listed = listed + page.items
      next = page.next
    }

    is_whole = listed.all(item => item.raised_by?.id == host.id and item.note == note)
    if listed.size != max_page or not is_whole { panic("a warning is lost") }
  })
}

fn warn_after_leaving(old_hosts: [User], visit_id: Str) {
  knock = json.object().put("outcome", "no_answer").put("note", "🚪".repeat(2_000)).finish()
  timed("a warning from each host who was replaced", () => {
    for host in old_hosts {
      status = host.send_status("POST", "/visits/{visit_id}/report", knock)
      if status != some(202) { panic("a warning was turned away") }
    }
  })
}

// This leaves the member with one friend, so anyone else would be offered them as a newcomer.
fn empty_lists(cora: User, member_id: Str, friends: [User], avoided: [User]) {
  timed("taking out a full circle", () => {
    for friend in friends { cora.delete("/members/{member_id}/circle/{friend.id}") }
  })

  if friends[0].send_status("POST", "/visits", `{}`) != some(409) { panic("a friend came back") }
  shorter = largest_profile(avoided[1..].map(person => copy person.id))
  if cora.send_status("PATCH", "/members/{member_id}", shorter) != some(409) {
    panic("a patch took someone off avoid")
  }

  timed("taking everyone off avoid", () => {
    for person in avoided { cora.delete("/members/{member_id}/avoid/{person.id}") }
  })

  cora.set_role(avoided[0], "volunteer")
  if avoided[0].send_status("POST", "/visits", `{}`) != some(201) { panic("they're still avoided") }
}

fn main() {
  var server = start()
  cora = sign_in("/login", "cora")
  var people = List<User>()
  for i in 0..2 * max_listed { people.push(sign_in("/join", "person {i}")) }
  (friends, avoided) = (people[..max_listed], people[max_listed..])
  for friend in friends { cora.set_role(friend, "volunteer") }
  (ann, bo, others) = (friends[0], friends[1], friends[2..])

  first_member = fill_board(cora, friends, avoided)
  ask_twice(bo, first_member)
  read_board(cora)

  // This rewrites every member in one change, and calls off Bo's invitation with a follow-up.
  timed("retiring Ann from every circle", () => cora.set_role(ann, "waiting"))

  // That follow-up, and Bo's own visit, have to survive a crash.
  _ = exec.stop(server, :kill, 0s)
  server = start()
  follow_up = cora.only_id_in("/follow-ups") else panic("the follow-up is lost")
  visit = bo.only_id_in("/visits") else panic("Bo's own visit is lost")

  send_stand_ins(cora, visit, bo, others)

  // `send_longest_warnings` counts the open follow-ups, so it has to start with none.
  _ = cora.api.post_json<Row>("/follow-ups/{follow_up}/close", `{}`)
  send_longest_warnings(cora, bo, visit)

  // The others left that visit in `send_stand_ins`, and are still in its member's circle.
  warn_after_leaving(others, visit)
  empty_lists(cora, first_member, others, avoided)
  if exec.stop(server, :term, 10s) is not :exited(0) { panic("the server didn't stop cleanly") }
}
