// Joining and logging in.
import json { Json }
import server/account
import server/http { Anyone, NoLimit, Request, Response, SignedIn }
import server/members
import server/saved_state { Draft }
import server/verbs { Verbs }
import ./state { Person, Phone, Role, database }

pub fn add_routes(edit router: http.Router<Text>) {
  router.write("POST /logout", log_out)

  // These hash a password, so they get a longer time limit. server/members limits their rate.
  router.with(members.slow, group => {
    group.write("POST /join", join)
    group.write("POST /login", log_in)
  })
}

data PersonView is Json { id: Text, name: Text, phone: Text, role: Role }

fn view(id: Str, person: Person) -> PersonView {
  PersonView { id, name: person.name, phone: person.phone, role: person.role }
}

data Join is Json { name: Text, password: account.Password, phone: Phone = "" }

fn join(_: Anyone<NoLimit>, request: Request, form: Join) -> Response {
  login = members.Login(form.name, form.password)
  members.sign_up_and_log_in(request, login, database, (Draft { state, tx }, _) => {
    person = Person { name: form.name, phone: form.phone, role: :waiting }
    state.people.insert(tx.user_id, person)
    http.json_of(201, view(tx.user_id, person))
  })
}

data Credentials is Json { name: Text, password: account.Password }

fn log_in(_: Anyone<NoLimit>, request: Request, form: Credentials) -> Response {
  login = members.Login(form.name, form.password)
  members.log_in(request, login, database, (Draft { state, .. }, account) => {
    person = state.people.get(account.id) else panic("every account has a person")
    http.json_of(200, view(account.id, person))
  })
}

fn log_out(caller: SignedIn<Text>, request: Request) -> Response {
  members.log_out(request, caller, database)
}
