// The routes by which volunteers ask for visits, accept them or withdraw, and see their own.
import error
import json { Json }
import time { Date }
import zone { Zone }
import server/http { Created, Reply, Request, Response, SignedIn }
import server/saved_state { Tx }
import server/verbs { Verbs }
import ./access
import ./accounts { Contact }
import ./calendar
import ./endings
import ./member { Member, Profile }
import ./offers
import ./paging
import ./schedule
import ./state { State, database }
import ./visit_record { Status, VisitRecord }

// A booked member is offered to nobody else, so a booking mustn't keep them waiting for long.
const max_days_ahead = 7

pub fn add_routes(edit router: http.Router<Text>) {
  router.write("POST /visits", ask)
  router.read("GET /visits", list_open)
  router.read("GET /visits/:id", show)
  router.write("POST /visits/:id/accept", accept)
  router.write("POST /visits/:id/withdraw", withdraw)
  router.read("GET /past-visits", list_past)
}

data Door is Json { id: Text, name: Text, address: Text? = none, notes: Text? = none }

fn door(state: State, member_id: Str, visit_id: Str, caller_id: Str) -> Door {
  member = state.member(member_id)
  Profile { name, address, notes, .. } = member.profile
  if not access.may_see_address(member, visit_id, caller_id) { return Door { id: member_id, name } }
  Door { id: member_id, name, address, notes }
}

pub data VisitView {
  id: Text,
  status: Status,
  date: Date,
  member: Door,
  host: Contact,
  newcomer: Contact?,
  was_introduced: Bool,
  note: Text,
}

pub VisitView is Json { writes_null = true }

// Every reply that shows a visit is made here, so these claims cover them all.
pub fn view(state: State, caller_id: Str, id: Str) -> VisitView {
  claim if succeeds {
    state.role_of(caller_id) == :coordinator
      or (state.role_of(caller_id) == :volunteer
        and (result.host.id == caller_id or result.newcomer?.id == caller_id))
  }

  // The host of the member's open visit is told where they live, and nobody else is.
  claim if succeeds {
    state.members.row(result.member.id) is some(member)
      and if member.next_visit is some(visit) and visit.id == id and visit.host == caller_id {
        result.member.address == member.profile.address
          and result.member.notes == member.profile.notes
      } else {
        result.member.address is none and result.member.notes is none
      }
  }

  // So it's never someone outside the circle, or someone whom they'd prefer not to see.
  claim if succeeds and result.member.address is not none {
    state.members.row(result.member.id) is some(member)
      and member.circle.has(caller_id)
      and not member.profile.wishes.avoid.has(caller_id)
  }

  // Coordinators and its writer get a report's note. Anyone else gets "", and so does a volunteer
  // who might not have written it.
  claim if succeeds and state.past_visits.row(id) is some(past) {
    if state.role_of(caller_id) == :coordinator or past.reported_by == caller_id {
      result.note == past.note
    } else if past.reported_by is none and is_only_reporter(caller_id, past) {
      result.note == past.note
    } else {
      result.note == ""
    }
  }

  record = state.find_visit(id) else panic("no visit is ever removed")
  access.require_viewer(state, caller_id, record)
  VisitView {
    id,
    status: record.status,
    date: record.date,
    member: door(state, record.member_id, id, caller_id),
    host: accounts.contact(state, record.host),
    newcomer: record.newcomer.map(newcomer => accounts.contact(state, newcomer)),
    was_introduced: record.was_introduced,
    note: if access.may_see_note(state, record, caller_id) { record.note } else { "" },
  }
}

spec fn is_only_reporter(person_id: Str, record: VisitRecord) -> Bool {
  newcomer_could_have = record.newcomer is not none and record.status != :visited
  person_id == record.host and not newcomer_could_have
}

// The whole reply to GET /visits/:id, and to a retry. privacy.stet has a proof about it.
pub fn view_own(state: State, caller_id: Str, id: Str) -> VisitView {
  claim if succeeds {
    result.host.id == caller_id or result.newcomer?.id == caller_id
  }

  _ = access.own_visit(state, caller_id, id)
  view(state, caller_id, id)
}

pub fn view_next(state: State, caller_id: Str, member: Member) -> VisitView? {
  member.next_visit.map(visit => view(state, caller_id, visit.id))
}

// The store answers a retry with the first reply, but that visit may since have been called off,
// and its host taken out of the circle. So a write that may show a volunteer an open visit ends
// here, and a retry gets what `reply_now` makes from the present state and the first reply.
pub fn refresh_repeat(
  request: Request,
  take response: Response,
  reply_now: pure fn(State, Response) -> Response fails error.Error,
) -> Response {
  if not response.is_repeat { return response }
  database.read(request, state => reply_now(state, response)).as_repeat()
}

type Dates = List<Date> where 1 <= it.size <= max_days_ahead + 1, "must have 1 to 8 dates"
data Ask is Json { dates: Dates? }

// The dates that the volunteer asks for. If they don't say, it's the week from tomorrow.
fn Ask.all_dates(self, today: Date) -> List<Date> {
  claim succeeds == every date in @dates else [] { 0 <= time.days_between(today, date) <= 7 }
  claim if succeeds {
    every date: Date { result.has(date) == @includes(date, today) }
  }

  last = calendar.days_after(today, max_days_ahead)
  dates = @dates else return calendar.days_after(today, 1).through(last)
  is_in_range = dates.all(date => today <= date <= last)
  error.check(is_in_range, "dates must be from today to a week ahead", code: "bad_dates")
  dates
}

spec fn Ask.includes(self, date: Date, today: Date) -> Bool {
  if @dates is some(dates) { dates.has(date) } else { 1 <= time.days_between(today, date) <= 7 }
}

spec fn may_ask(state: State, volunteer: Str, wanted: Ask, today: Date) -> Bool {
  state.role_of(volunteer) != :waiting
    and (every date in wanted.dates else [] { 0 <= time.days_between(today, date) <= 7 })
    and every id: Text {
      if state.members.row(id)?.next_visit is some(visit) and visit.is_invitation {
        visit.host != volunteer
      }
    }
}

fn ask(caller: SignedIn<Text>, request: Request, wanted: Ask) -> Response {
  response = database.write(request, caller, (state, tx) => {
    booking = book_best(edit state, edit tx, wanted, calendar.local_zone())
    Created(view(state, tx.user_id, booking.visit_id)).respond()
  })

  refresh_repeat(request, response, (state, first) => {
    http.json_of(first.status, view_own(state, caller.id, visit_id_in(first)))
  })
}

data FirstReply is Json { id: Text }

fn visit_id_in(reply: Response) -> Text {
  body = reply.bytes() else panic("a stored reply has a body")
  first = json.decode<FirstReply>(body) catch _ { panic("the stored reply is a visit") }
  first.id
}

data Booking { member_id: Text, visit_id: Text }

// Keep the route's decisions in here, where the claims reach them, including what day it is.
fn book_best(edit state: State, edit tx: Tx, wanted: Ask, zone: Zone) -> Booking {
  spec asker = (old tx).user_id
  spec local_today = zone.to_local((old tx).now).date
  claim if succeeds { may_ask(old state, asker, wanted, local_today) }

  // They're put on a visit that they could make, alone only if they're in the circle.
  claim if succeeds {
    state.members.differs_only_at(old state.members, result.member_id)
      and (old state).members.row(result.member_id) is some(chosen)
      and state.members.row(result.member_id)?.next_visit is some(visit)
      and visit.id == result.visit_id
      and wanted.includes(visit.date, local_today)
      and schedule.can_be_booked_spec(old state, asker, visit.date)
      and offers.could_visit(old state, chosen, asker, visit.date, local_today)
      and offers.is_right_host(old state, chosen, asker, visit.date, visit.host)
      and if chosen.circle.has(asker) { visit.host == asker } else { visit.newcomer == asker }
  }

  // Nobody whom they could visit is skipped for someone less overdue today, or for a refusal.
  claim every id: Text {
    every date: Date {
      if may_ask(old state, asker, wanted, local_today)
          and (old state).members.row(id) is some(other)
          and wanted.includes(date, local_today)
          and schedule.can_be_booked_spec(old state, asker, date)
          and offers.could_visit(old state, other, asker, date, local_today) {
        succeeds
          and (old state).members.row(result.member_id) is some(chosen)
          and not other.is_more_overdue(chosen, local_today)
      }
    }
  }

  access.require_volunteer(state, tx.user_id)

  // The invitation holds their member, who would otherwise be left waiting without a word.
  if has_invitation(state, tx.user_id) {
    fail error.conflict("first answer your invitation, in /visits", code: "invitation_waiting")
  }

  today = zone.to_local(tx.now).date
  dates = wanted.all_dates(today).filter(date => schedule.can_be_booked(state, tx.user_id, date))
  if dates.is_empty() {
    fail error.conflict("you're full or aren't free on each of those dates", code: "not_free")
  }

  prove every date: Date {
    dates.has(date)
      == (wanted.includes(date, today) and schedule.can_be_booked_spec(state, asker, date))
  }

  offer = offers.best_offer(state, tx.user_id, dates, today)
    else fail error.conflict("nobody is due a visit from you on those dates", code: "nobody_due")

  var member = state.member(offer.member_id)
  visit_id = member.book(tx.new_id(), tx.user_id, offer.date, offer.host)
  state.members.put(offer.member_id, member)
  Booking { member_id: offer.member_id, visit_id }
}

fn has_invitation(state: State, volunteer: Str) -> Bool {
  claim result == any id: Text {
    state.members.row(id)?.next_visit is some(visit)
      and visit.is_invitation
      and visit.host == volunteer
  }

  state.members.count_by(it => it.invited, volunteer) > 0
}

fn accept(caller: SignedIn<Text>, request: Request, id: Str) -> Response {
  response = database.write(request, caller, (state, tx) => {
    record = access.own_visit(state, tx.user_id, id)
    access.require_host(record, tx.user_id)
    endings.check_still_open(state, id)
    var member = state.member(record.member_id)
    member.accept_invitation()
    state.members.put(record.member_id, member)
    http.json_of(200, view(state, tx.user_id, id))
  })

  refresh_repeat(request, response, (state, _) => http.json_of(200, view_own(state, caller.id, id)))
}

fn withdraw(caller: SignedIn<Text>, request: Request, id: Str) -> Response {
  database.write(request, caller, (state, tx) => {
    record = access.own_visit(state, tx.user_id, id)
    endings.check_still_open(state, id)
    endings.withdraw(edit state, edit tx, record, tx.user_id)
    http.empty(204)
  })
}

fn list_open(caller: SignedIn<Text>, request: Request, wanted: paging.Wanted) -> Response {
  paging.respond(database.read(request, state => {
    access.require_volunteer(state, caller.id)
    state.members
      .all_by(it => it.visitor)
      .under(caller.id)
      .page(wanted.from, wanted.limit, (_, member) => view_next(state, caller.id, member))
  }))
}

fn show(caller: SignedIn<Text>, request: Request, id: Str) -> VisitView {
  database.read(request, state => view_own(state, caller.id, id))
}

fn list_past(caller: SignedIn<Text>, request: Request, wanted: paging.Wanted) -> Response {
  paging.respond(database.read(request, state => {
    access.require_volunteer(state, caller.id)
    latest_first = state.past_visits.all_by(it => it.visitor).under(caller.id).reversed()
    latest_first.page(wanted.from, wanted.limit, (id, _) => view(state, caller.id, id))
  }))
}
