// The routes by which volunteers ask for visits.
import error
import json { Json }
import time { Date }
import server/http { Created, Reply, Request, Response, SignedIn }
import server/verbs { Verbs }
import ./access
import ./accounts { Contact }
import ./calendar
import ./member { Member, Visit }
import ./offers
import ./paging
import ./state { State, database }

// A booked member is offered to nobody else, so a booking mustn't keep them waiting for long.
const max_days_ahead = 7

pub fn add_routes(edit router: http.Router<Text>) {
  router.write("POST /visits", ask)
  router.read("GET /visits", list_planned)
}

data Door { id: Text, name: Text, address: Text, notes: Text }
data VisitView is Json { id: Text, date: Date, member: Door, host: Contact }

fn view(state: State, member_id: Str, member: Member) -> VisitView {
  Visit { id, date, host } = member.next_visit else panic("the member has a visit planned")
  profile = member.profile
  door = Door { id: member_id, name: profile.name, address: profile.address, notes: profile.notes }
  VisitView { id, date, member: door, host: accounts.contact(state, host) }
}

type Dates = List<Date> where 1 <= it.size <= max_days_ahead + 1, "must have 1 to 8 dates"
data Ask is Json { dates: Dates? }

// The dates on which the volunteer is free. If they don't say, it's the week from tomorrow.
fn Ask.free_dates(self, today: Date) -> List<Date> {
  last = calendar.days_after(today, max_days_ahead)
  dates = @dates else return calendar.days_after(today, 1).through(last)
  is_in_range = dates.all(date => today <= date <= last)
  error.check(is_in_range, "dates must be from today to a week ahead", code: "bad_dates")
  dates
}

fn ask(caller: SignedIn<Text>, request: Request, wanted: Ask) -> Response {
  database.write(request, caller, (state, tx) => {
    access.require_volunteer(state, tx.user_id)
    today = calendar.date_at(tx.now)
    offer = offers.best_offer(state, tx.user_id, wanted.free_dates(today), today)
      else fail error.conflict("nobody is due a visit from you on those dates", code: "nobody_due")

    var member = state.members.get(offer.member_id) else panic("an offer is for a stored member")
    member.book(tx.new_id(), tx.user_id, offer.date)
    state.members.put(offer.member_id, member)
    Created(view(state, offer.member_id, member)).respond()
  })
}

fn list_planned(caller: SignedIn<Text>, request: Request, wanted: paging.Wanted) -> Response {
  paging.respond(database.read(request, state => {
    access.require_volunteer(state, caller.id)
    state.members
      .all_by(it => it.visitor)
      .under(caller.id)
      .page(wanted.from, wanted.limit, (id, member) => view(state, id, member))
  }))
}
