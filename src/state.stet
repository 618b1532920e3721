// The stored data, and the rules that every change to it follows.
import server/saved_state { Tx }
import server/store

pub type Phone = Text where it.char_count() <= 40, "must have at most 40 characters"

// Anyone can join, and is then `waiting` until a coordinator lets them in. A coordinator can also
// do all that a volunteer can.
pub type Role = waiting | volunteer | coordinator

// Someone who has an account. Homebound members don't have one. server/members checks the name.
pub data Person { name: Text, phone: Phone, role: Role }

pub type State {
  pub people: store.Table<Text, Person> = store.Table(),  // by account id
}

pub State is store.Tables

pub const database = saved_state.Database<State>.new()

pub State is saved_state.Stored {
  keeps_members = true

  fn rules(before: State, after: State, edit tx: Tx) {
    // A new table won't compile until it's listed here.
    State { people } = after

    is_just_joining = people.all_changes(before.people, (id, _, person) => {
      id == tx.user_id and person?.role == :waiting
    })

    tx.guard_rule("nobody lets themselves in", is_just_joining)
  }
}
