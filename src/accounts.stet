// Joining, logging in, and the roles that coordinators give people.
import error
import json { Json }
import server/account
import server/http { Anyone, NoLimit, Request, Response, SignedIn }
import server/members
import server/saved_state { Draft, Tx }
import server/verbs { Verbs }
import ./access
import ./endings
import ./paging
import ./state { Person, Phone, Role, State, database }

pub fn add_routes(edit router: http.Router<Text>) {
  router.read("GET /people", list)
  router.write("PUT /people/:id/role", set_role)
  router.write("POST /logout", log_out)

  // These hash a password, so they get a longer time limit. server/members limits their rate.
  router.with(members.slow, group => {
    group.write("POST /join", join)
    group.write("POST /login", log_in)
  })
}

// Adds the coordinator whom the settings name, unless an earlier start already has.
pub fn add_first_coordinator() {
  members.add_admin_from_env_with(
    "COORDINATOR_NAME",
    "COORDINATOR_PASSWORD",
    database,
    (Draft { state, tx }, account) => {
      state.people.insert(tx.user_id, Person { name: account.name, phone: "", role: :coordinator })
    },
  )
}

// How other replies show a volunteer.
pub data Contact { id: Text, name: Text, phone: Text }
pub Contact is Json

pub fn contact(state: State, id: Str) -> Contact {
  person = state.people.get(id) else panic("nobody is ever removed from people")
  Contact { id, name: person.name, phone: person.phone }
}

data PersonView is Json { id: Text, name: Text, phone: Text, role: Role }

fn view(id: Str, person: Person) -> PersonView {
  PersonView { id, name: person.name, phone: person.phone, role: person.role }
}

data Join is Json { name: Text, password: account.Password, phone: Phone = "" }

fn join(_: Anyone<NoLimit>, request: Request, form: Join) -> Response {
  login = members.Login(form.name, form.password)
  members.sign_up_and_log_in(request, login, database, (Draft { state, tx }, _) => {
    person = Person { name: form.name, phone: form.phone, role: :waiting }
    state.people.insert(tx.user_id, person)
    http.json_of(201, view(tx.user_id, person))
  })
}

data Credentials is Json { name: Text, password: account.Password }

fn log_in(_: Anyone<NoLimit>, request: Request, form: Credentials) -> Response {
  login = members.Login(form.name, form.password)
  members.log_in(request, login, database, (Draft { state, .. }, account) => {
    person = state.people.get(account.id) else panic("every account has a person")
    http.json_of(200, view(account.id, person))
  })
}

fn log_out(caller: SignedIn<Text>, request: Request) -> Response {
  members.log_out(request, caller, database)
}

fn list(caller: SignedIn<Text>, request: Request, wanted: paging.Wanted) -> Response {
  paging.respond(database.read(request, state => {
    access.require_coordinator(state, caller.id)
    state.people.all().page(wanted.from, wanted.limit, (id, person) => view(id, person))
  }))
}

data NewRole is Json { role: Role }

fn set_role(caller: SignedIn<Text>, request: Request, id: Str, new: NewRole) -> Response {
  database.write(request, caller, (state, tx) => {
    http.json_of(200, view(id, save_role(edit state, edit tx, id, new.role)))
  })
}

fn save_role(edit state: State, edit tx: Tx, id: Str, role: Role) -> Person {
  claim succeeds
    == ((old state).role_of(old tx.user_id) == :coordinator
      and id != old tx.user_id
      and (old state).people.row(id) is not none)
  claim if succeeds {
    state.role_of(id) == role and state.people.differs_only_at(old state.people, id)
  }

  // Someone who can still visit keeps their circles and their visits.
  claim if role != :waiting { identical(state.members, old state.members) }

  access.require_coordinator(state, tx.user_id)

  // So there is always a coordinator left.
  if id == tx.user_id {
    fail error.conflict("another coordinator has to change your role", code: "own_role")
  }

  person = Person { ..error.found(state.people.get(id)), role }
  state.people.put(id, person)
  if role == :waiting { retire(edit state, edit tx, id) }
  tx.withhold_stored_responses(id)
  person
}

// Takes someone who no longer volunteers out of every circle, so that each of their members has
// room for a new friend.
fn retire(edit state: State, edit tx: Tx, volunteer: Str) {
  claim endings.only_cancels(old state, state)
  claim every id: Text {
    if state.members.row(id) is some(member) {
      not member.involves(volunteer)
        and (old state).members.row(id) is some(was)
        and member.has_only_lost(volunteer, was)
    }
  }

  ids = state.members.all_with_key(it => it.friend, volunteer).keys()
  for done, id in ids {
    invariant endings.only_cancels(old state, state)
    invariant every other: Text {
      if state.members.row(other) is some(member) {
        (ids[done..].has(other) or not member.involves(volunteer))
          and (old state).members.row(other) is some(was)
          and member.has_only_lost(volunteer, was)
      }
    }

    var member = state.member(id)
    member.part_with(volunteer)
    endings.save_and_call_off_dropped(edit state, edit tx, id, member)
  }
}
