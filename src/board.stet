// The routes by which coordinators keep each member's wishes and circle, and see who is overdue.
import error
import json { Json }
import time { Date }
import server/http { Created, Reply, Request, Response, SignedIn }
import server/verbs { Verbs }
import ./access
import ./accounts { Contact }
import ./calendar
import ./endings
import ./member { Member, Profile, Wishes }
import ./paging
import ./roster { Roster }
import ./state { State, database }
import ./visits { VisitView }

// Retiring a volunteer may rewrite every member, and the store lets one change write 64 MiB. A
// member takes up to 18 KB, and some 35 bytes for each person who was taken out or left their
// visit.
const max_members = 2_000

pub fn add_routes(edit router: http.Router<Text>) {
  router.read("GET /members", list)
  router.write("POST /members", add)
  router.read("GET /members/:id", show)
  router.write("PATCH /members/:id", revise)
  router.write("DELETE /members/:id/avoid/:person", stop_avoiding)
  router.read("GET /members/:id/visits", list_past_visits)
  router.write("PUT /members/:id/circle/:volunteer", introduce)
  router.write("DELETE /members/:id/circle/:volunteer", remove_friend)
}

data MemberView {
  id: Text,
  name: Text,
  address: Text,
  notes: Text,
  wishes: Wishes,
  added_on: Date,
  circle: List<Contact>,
  last_visited: Date?,
  next_visit: VisitView?,
}

MemberView is Json { writes_null = true }

fn view(state: State, caller_id: Str, id: Str, member: Member) -> MemberView {
  proved require state.role_of(caller_id) == :coordinator

  Profile { name, address, notes, wishes } = member.profile
  MemberView {
    id,
    name,
    address,
    notes,
    wishes,
    added_on: member.added_on,
    circle: member.circle.map(friend => accounts.contact(state, friend)),
    last_visited: member.last_visited,
    next_visit: visits.view_next(state, caller_id, member),
  }
}

// A member who knows `nobody` is offered to nobody, until a coordinator introduces someone.
type Knows = nobody | one_person | several

table knows(friends: Int) -> Knows {
  0    => :nobody
  1    => :one_person
  else => :several
}

data BoardLine {
  id: Text,
  name: Text,
  due_on: Date,
  days_overdue: Int,
  knows: Knows,
  steady_friends: Int,
  needs_cover: Bool,
  is_paused: Bool,
  next_visit_on: Date?,
}

BoardLine is Json { writes_null = true }
data Board is Json { items: List<BoardLine> }

fn board_line(roster: Roster, id: Str, member: Member, today: Date) -> BoardLine {
  BoardLine {
    id,
    name: member.profile.name,
    due_on: member.due_on(),
    days_overdue: max(member.days_overdue(today), 0),
    knows: knows(member.circle.size),
    steady_friends: roster.count_steady(member),
    needs_cover: roster.needs_cover(member),
    is_paused: member.profile.wishes.is_paused,
    next_visit_on: member.next_visit?.date,
  }
}

// Every member, with the most overdue first and those who have paused their visits last.
fn view_board(state: State, caller_id: Str, today: Date) -> Board {
  claim succeeds == (state.role_of(caller_id) == :coordinator)

  access.require_coordinator(state, caller_id)
  roster = Roster(state, today, dates: [])
  var ranked = state.members.all().map(row => {
    member = row.value()
    (member.urgency(today), board_line(roster, row.key(), member, today))
  })

  ranked.sort_by(((urgency, line)) => (line.is_paused, -urgency))
  Board { items: ranked.map(((_, line)) => line) }
}

fn list(caller: SignedIn<Text>, request: Request) -> Board {
  today = calendar.date_at(Clock.now())
  database.read(request, state => view_board(state, caller.id, today))
}

// A mistyped id would keep nobody away, so it's refused.
fn check_avoided(state: State, wishes: Wishes) {
  is_known = wishes.avoid.all(id => state.people.has(id))
  error.check(is_known, "avoid must list ids from /people", code: "unknown_person")
}

fn add(caller: SignedIn<Text>, request: Request, profile: Profile) -> Response {
  database.write(request, caller, (state, tx) => {
    access.require_coordinator(state, tx.user_id)
    check_avoided(state, profile.wishes)
    if state.members.size() >= max_members {
      fail error.conflict("the board holds {max_members} members", code: "board_full")
    }

    (id, member) = (tx.new_id(), Member(profile, calendar.date_at(tx.now)))
    state.members.insert(id, member)
    Created(view(state, tx.user_id, id, member)).respond()
  })
}

fn show(caller: SignedIn<Text>, request: Request, id: Str) -> MemberView {
  database.read(request, state => {
    access.require_coordinator(state, caller.id)
    view(state, caller.id, id, error.found(state.members.get(id)))
  })
}

fn revise(
  caller: SignedIn<Text>,
  request: Request,
  id: Str,
  patch: http.Patch<Profile>,
) -> Response {
  database.write(request, caller, (state, tx) => {
    access.require_coordinator(state, tx.user_id)
    var member = error.found(state.members.get(id))
    profile = patch.applied_to(member.profile)
    check_avoided(state, profile.wishes)
    member.revise(profile)
    endings.save_and_call_off_dropped(edit state, edit tx, id, member)
    http.json_of(200, view(state, tx.user_id, id, member))
  })
}

fn stop_avoiding(caller: SignedIn<Text>, request: Request, id: Str, person: Str) -> Response {
  database.write(request, caller, (state, tx) => {
    access.require_coordinator(state, tx.user_id)
    var member = error.found(state.members.get(id))
    if not member.profile.wishes.avoid.has(person) { fail error.not_found("they aren't avoided") }
    member.stop_avoiding(person)
    state.members.put(id, member)
    http.json_of(200, view(state, tx.user_id, id, member))
  })
}

fn list_past_visits(
  caller: SignedIn<Text>,
  request: Request,
  id: Str,
  wanted: paging.Wanted,
) -> Response {
  paging.respond(database.read(request, state => {
    access.require_coordinator(state, caller.id)
    if not state.members.has(id) { fail error.not_found() }
    latest_first = state.past_visits.all_by(it => it.member).under(id).reversed()
    latest_first.page(
      wanted.from,
      wanted.limit,
      (visit_id, _) => visits.view(state, caller.id, visit_id),
    )
  }))
}

// The coordinator has introduced these two in person, or they already know each other.
fn introduce(caller: SignedIn<Text>, request: Request, id: Str, volunteer: Str) -> Response {
  database.write(request, caller, (state, tx) => {
    access.require_coordinator(state, tx.user_id)
    var member = error.found(state.members.get(id))
    if error.found(state.people.get(volunteer)).role == :waiting {
      fail error.conflict("let them in as a volunteer first", code: "not_a_volunteer")
    }

    member.introduce(volunteer)
    state.members.put(id, member)
    http.json_of(200, view(state, tx.user_id, id, member))
  })
}

fn remove_friend(caller: SignedIn<Text>, request: Request, id: Str, volunteer: Str) -> Response {
  database.write(request, caller, (state, tx) => {
    access.require_coordinator(state, tx.user_id)
    var member = error.found(state.members.get(id))
    if not member.circle.has(volunteer) { fail error.not_found("they aren't in the circle") }
    member.take_out(volunteer)
    endings.save_and_call_off_dropped(edit state, edit tx, id, member)
    http.json_of(200, view(state, tx.user_id, id, member))
  })
}
