// The routes by which volunteers ask for visits, and see their own.
import error
import json { Json }
import time { Date }
import server/http { Created, Reply, Request, Response, SignedIn }
import server/verbs { Verbs }
import ./access
import ./accounts { Contact }
import ./calendar
import ./member { Member, Profile }
import ./offers
import ./paging
import ./state { State, Status, VisitRecord, database, record_of }

// A booked member is offered to nobody else, so a booking mustn't keep them waiting for long.
const max_days_ahead = 7

pub fn add_routes(edit router: http.Router<Text>) {
  router.write("POST /visits", ask)
  router.read("GET /visits", list_planned)
  router.read("GET /visits/:id", show)
  router.read("GET /past-visits", list_past)
}

data Door { id: Text, name: Text, address: Text? = none, notes: Text? = none }

// The address and the notes are only for those who are on their way.
fn door(id: Str, profile: Profile, status: Status) -> Door {
  claim (result.address is not none or result.notes is not none) == (status == :planned)

  if status != :planned { return Door { id, name: profile.name } }
  Door { id, name: profile.name, address: profile.address, notes: profile.notes }
}

pub data VisitView { id: Text, status: Status, date: Date, member: Door, host: Contact, note: Text }
pub VisitView is Json

pub fn view(state: State, id: Str, record: VisitRecord) -> VisitView {
  VisitView {
    id,
    status: record.status,
    date: record.date,
    member: door(record.member_id, state.member(record.member_id).profile, record.status),
    host: accounts.contact(state, record.host),
    note: record.note,
  }
}

pub fn view_by_id(state: State, id: Str) -> VisitView {
  view(state, id, state.find_visit(id) else panic("no visit is ever removed"))
}

pub fn view_next(state: State, member_id: Str, member: Member) -> VisitView? {
  visit = try member.next_visit
  view(state, visit.id, record_of(member_id, visit))
}

type Dates = List<Date> where 1 <= it.size <= max_days_ahead + 1, "must have 1 to 8 dates"
data Ask is Json { dates: Dates? }

// The dates on which the volunteer is free. If they don't say, it's the week from tomorrow.
fn Ask.free_dates(self, today: Date) -> List<Date> {
  last = calendar.days_after(today, max_days_ahead)
  dates = @dates else return calendar.days_after(today, 1).through(last)
  is_in_range = dates.all(date => today <= date <= last)
  error.check(is_in_range, "dates must be from today to a week ahead", code: "bad_dates")
  dates
}

fn ask(caller: SignedIn<Text>, request: Request, wanted: Ask) -> Response {
  database.write(request, caller, (state, tx) => {
    access.require_volunteer(state, tx.user_id)
    today = calendar.date_at(tx.now)
    offer = offers.best_offer(state, tx.user_id, wanted.free_dates(today), today)
      else fail error.conflict("nobody is due a visit from you on those dates", code: "nobody_due")

    id = tx.new_id()
    var member = state.member(offer.member_id)
    member.book(id, tx.user_id, offer.date)
    state.members.put(offer.member_id, member)
    Created(view_by_id(state, id)).respond()
  })
}

fn list_planned(caller: SignedIn<Text>, request: Request, wanted: paging.Wanted) -> Response {
  paging.respond(database.read(request, state => {
    access.require_volunteer(state, caller.id)
    state.members
      .all_by(it => it.visitor)
      .under(caller.id)
      .page(wanted.from, wanted.limit, (id, member) => view_next(state, id, member))
  }))
}

fn show(caller: SignedIn<Text>, request: Request, id: Str) -> VisitView {
  database.read(request, state => view(state, id, access.own_visit(state, caller.id, id)))
}

fn list_past(caller: SignedIn<Text>, request: Request, wanted: paging.Wanted) -> Response {
  paging.respond(database.read(request, state => {
    access.require_volunteer(state, caller.id)
    latest_first = state.past_visits.all_by(it => it.visitor).under(caller.id).reversed()
    latest_first.page(wanted.from, wanted.limit, (id, record) => view(state, id, record))
  }))
}
