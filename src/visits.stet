// The routes by which volunteers ask for visits, and see their own.
import error
import json { Json }
import time { Date }
import server/http { Created, Reply, Request, Response, SignedIn }
import server/verbs { Verbs }
import ./access
import ./accounts { Contact }
import ./calendar
import ./member { Member, Profile }
import ./offers
import ./paging
import ./state { State, Status, VisitRecord, database }

// A booked member is offered to nobody else, so a booking mustn't keep them waiting for long.
const max_days_ahead = 7

pub fn add_routes(edit router: http.Router<Text>) {
  router.write("POST /visits", ask)
  router.read("GET /visits", list_open)
  router.read("GET /visits/:id", show)
  router.write("POST /visits/:id/accept", accept)
  router.read("GET /past-visits", list_past)
}

data Door is Json { id: Text, name: Text, address: Text? = none, notes: Text? = none }

fn door(profile: Profile, record: VisitRecord, caller_id: Str) -> Door {
  claim if result.address is not none or result.notes is not none {
    record.host == caller_id and record.status is :invited | :planned
  }

  (id, name) = (record.member_id, profile.name)
  if not access.may_see_address(record, caller_id) { return Door { id, name } }
  Door { id, name, address: profile.address, notes: profile.notes }
}

pub data VisitView {
  id: Text,
  status: Status,
  date: Date,
  member: Door,
  host: Contact,
  newcomer: Contact?,
  was_introduced: Bool,
  note: Text,
}

pub VisitView is Json { writes_null = true }

pub fn view(state: State, caller_id: Str, id: Str) -> VisitView {
  record = state.find_visit(id) else panic("no visit is ever removed")
  VisitView {
    id,
    status: record.status,
    date: record.date,
    member: door(state.member(record.member_id).profile, record, caller_id),
    host: accounts.contact(state, record.host),
    newcomer: record.newcomer.map(newcomer => accounts.contact(state, newcomer)),
    was_introduced: record.was_introduced,
    note: record.note,
  }
}

pub fn view_next(state: State, caller_id: Str, member: Member) -> VisitView? {
  member.next_visit.map(visit => view(state, caller_id, visit.id))
}

data FirstReply is Json { id: Text }

// The store answers a retry with the first reply, but that visit may since have been called off,
// and its host taken out of the circle. So a write that replies with an open visit goes through
// here, which shows it as it is now.
fn refresh_repeat(caller: SignedIn<Text>, request: Request, take response: Response) -> Response {
  if not response.is_repeat { return response }
  body = response.bytes() else panic("a stored reply has a body")
  first = json.decode<FirstReply>(body) catch _ { panic("the stored reply is a visit") }
  http.json_of(response.status, show(caller, request, first.id)).as_repeat()
}

type Dates = List<Date> where 1 <= it.size <= max_days_ahead + 1, "must have 1 to 8 dates"
data Ask is Json { dates: Dates? }

// The dates on which the volunteer is free. If they don't say, it's the week from tomorrow.
fn Ask.free_dates(self, today: Date) -> List<Date> {
  last = calendar.days_after(today, max_days_ahead)
  dates = @dates else return calendar.days_after(today, 1).through(last)
  is_in_range = dates.all(date => today <= date <= last)
  error.check(is_in_range, "dates must be from today to a week ahead", code: "bad_dates")
  dates
}

fn ask(caller: SignedIn<Text>, request: Request, wanted: Ask) -> Response {
  response = database.write(request, caller, (state, tx) => {
    access.require_volunteer(state, tx.user_id)

    // The invitation holds their member, who would otherwise be passed over without a word.
    if state.members.count_by(it => it.invited, tx.user_id) > 0 {
      fail error.conflict("first answer your invitation, in /visits", code: "invitation_waiting")
    }

    today = calendar.date_at(tx.now)
    offer = offers.best_offer(state, tx.user_id, wanted.free_dates(today), today)
      else fail error.conflict("nobody is due a visit from you on those dates", code: "nobody_due")

    var member = state.member(offer.member_id)
    id = member.book(tx.new_id(), tx.user_id, offer.date)
    state.members.put(offer.member_id, member)
    Created(view(state, tx.user_id, id)).respond()
  })

  refresh_repeat(caller, request, response)
}

fn accept(caller: SignedIn<Text>, request: Request, id: Str) -> Response {
  response = database.write(request, caller, (state, tx) => {
    record = access.own_visit(state, tx.user_id, id)
    access.require_host(record, tx.user_id)
    if not record.status.is_open() { fail error.conflict("that visit has ended", code: "ended") }
    var member = state.member(record.member_id)
    member.accept_invitation()
    state.members.put(record.member_id, member)
    http.json_of(200, view(state, tx.user_id, id))
  })

  refresh_repeat(caller, request, response)
}

fn list_open(caller: SignedIn<Text>, request: Request, wanted: paging.Wanted) -> Response {
  paging.respond(database.read(request, state => {
    access.require_volunteer(state, caller.id)
    state.members
      .all_by(it => it.visitor)
      .under(caller.id)
      .page(wanted.from, wanted.limit, (_, member) => view_next(state, caller.id, member))
  }))
}

fn show(caller: SignedIn<Text>, request: Request, id: Str) -> VisitView {
  database.read(request, state => {
    _ = access.own_visit(state, caller.id, id)
    view(state, caller.id, id)
  })
}

fn list_past(caller: SignedIn<Text>, request: Request, wanted: paging.Wanted) -> Response {
  paging.respond(database.read(request, state => {
    access.require_volunteer(state, caller.id)
    latest_first = state.past_visits.all_by(it => it.visitor).under(caller.id).reversed()
    latest_first.page(wanted.from, wanted.limit, (id, _) => view(state, caller.id, id))
  }))
}
