// A homebound member, their wishes and their circle. Only this module can change a Member, and each
// of its functions has to keep the claims below that type.
import error
import json { Json }
import time { Date }
import server/store
import ./calendar { Weekday }

type Name = Text where not it.is_blank() and it.char_count() <= 100, "must have 1 to 100 characters"

type Address = Text
  where not it.is_blank() and it.char_count() <= 500, "must have 1 to 500 characters"

pub type Note = Text where it.char_count() <= 2_000, "must have at most 2,000 characters"
pub type Gap = Int where 1 <= it <= 366
type GoodDays = List<Weekday> where 1 <= it.size <= 7, "must have 1 to 7 days"
type Avoided = List<Text> where it.size <= 100, "must have at most 100 people"
type CircleLimit = Int where 1 <= it <= 100

pub data Wishes {
  every_days: Gap,
  good_days: GoodDays,
  circle_limit: CircleLimit,
  avoid: Avoided = [],      // the ids of people whom they'd prefer not to see
  is_paused: Bool = false,  // They want no visits for now, as while they're in hospital.
}

// What a coordinator records. `notes` are for visitors, as in "use the side door".
pub data Profile { name: Name, address: Address, notes: Note = "", wishes: Wishes }
pub Profile is Json

// A visit that hasn't ended yet. The host is in the member's circle. On a joint visit, they bring a
// newcomer to be introduced. If it was the newcomer who asked, it's an invitation until the host
// accepts it.
pub data Visit {
  id: Text,
  date: Date,
  host: Text,
  newcomer: Text? = none,
  is_invitation: Bool = false,
  left_by: List<Text> = [],  // everyone who has left it, even if they've since come back
}

pub type Member {
  pub readonly profile: Profile,
  pub readonly added_on: Date,
  pub readonly circle: List<Text> = [],  // volunteers, in the order of their introductions
  pub readonly last_visited: Date? = none,
  pub readonly last_unanswered: Date? = none,
  pub readonly next_visit: Visit? = none,
  pub readonly taken_out: List<Text> = [],  // by a coordinator, and not introduced since
}
  claim @circle.size <= @profile.wishes.circle_limit
  claim every friend in @circle { not @profile.wishes.avoid.has(friend) }
  claim if @next_visit is some(visit) {
    @circle.has(visit.host)
      and @profile.wishes.good_days.has(calendar.weekday_of(visit.date))
      and not @profile.wishes.is_paused
  }
  // A newcomer is welcome, and a place in the circle is kept for them.
  claim if @next_visit?.newcomer is some(newcomer) {
    not @profile.wishes.avoid.has(newcomer)
      and (@circle.has(newcomer) or @circle.size < @profile.wishes.circle_limit)
  }
  // Someone who was taken out isn't in the circle, or on their way back into it.
  // allow(slow-guard): a circle has at most 100 people.
  claim every friend in @circle { not @taken_out.has(friend) }
  claim if @next_visit?.newcomer is some(newcomer) { not @taken_out.has(newcomer) }
  // Nobody comes off `avoid` as a side effect of another change.
  claim every method except [stop_avoiding] {
    every person in old @profile.wishes.avoid { @profile.wishes.avoid.has(person) }
  }

pub Member is store.Row

pub fn Member.new(take profile: Profile, today: Date) -> Member {
  Member { profile, added_on: today }
}

// ## Wishes and the circle

pub fn Wishes.suit(self, date: Date) -> Bool {
  not @is_paused and @good_days.has(calendar.weekday_of(date))
}

fn Wishes.have_room_for(self, volunteer: Str, circle: [Text]) -> Bool {
  not @avoid.has(volunteer) and (circle.has(volunteer) or circle.size < @circle_limit)
}

fn Wishes.allow(self, visit: Visit, circle: [Text]) -> Bool {
  if visit.newcomer is some(newcomer) and not @have_room_for(newcomer, circle) { return false }
  @suit(visit.date) and circle.has(visit.host)
}

// The new wishes have to keep everyone on `avoid`, since their sender may not have seen the latest.
// Anyone whom they'd now prefer not to see leaves the circle. If it's still too large, this fails,
// since who else leaves is for the member to say. A visit that no longer suits them is dropped.
pub fn Member.revise(edit self, take profile: Profile) {
  // The claims on Member are about the wishes that it holds, so those have to be the ones given.
  claim if succeeds { @profile == old profile }
  claim if succeeds {
    @circle == (old @circle).filter(friend => not @profile.wishes.avoid.has(friend))
  }

  if not @profile.wishes.avoid.all(person => profile.wishes.avoid.has(person)) {
    fail error.conflict(
      "avoid leaves out someone who is on it. To take them off, DELETE /members/:id/avoid/:person",
      code: "still_avoided",
    )
  }

  circle = @circle.filter(friend => not profile.wishes.avoid.has(friend))
  if circle.size > profile.wishes.circle_limit {
    fail error.conflict("take someone out of the circle first", code: "circle_too_large")
  }

  if @next_visit is some(visit) and not profile.wishes.allow(visit, circle) { @next_visit = none }
  @profile = profile
  @circle = circle
}

pub fn Member.stop_avoiding(edit self, person_id: Str) {
  claim every id: Text {
    @profile.wishes.avoid.has(id) == (id != person_id and (old @profile).wishes.avoid.has(id))
  }

  // Nothing else changes.
  claim Member { ..self, profile: old @profile } == old self
  claim Profile { ..@profile, wishes: (old @profile).wishes } == old @profile
  claim Wishes { ..@profile.wishes, avoid: (old @profile).wishes.avoid } == (old @profile).wishes

  @profile.wishes.avoid.retain(id => id != person_id)
}

pub fn Member.introduce(edit self, volunteer: Str) {
  if @circle.has(volunteer) { return }
  if @profile.wishes.avoid.has(volunteer) {
    fail error.conflict("the member would prefer not to see them", code: "avoided")
  }

  is_place_kept =
    @next_visit?.newcomer is some(newcomer) and newcomer != volunteer and not @circle.has(newcomer)
  if @circle.size + (if is_place_kept { 1 } else { 0 }) >= @profile.wishes.circle_limit {
    fail error.conflict(
      "each place in the circle is taken, or kept for a newcomer",
      code: "circle_full",
    )
  }

  @taken_out.retain(id => id != volunteer)
  @circle.push(volunteer)
}

// Whether this person is in the circle, or on their way into it.
pub spec fn Member.involves(self, person_id: Str) -> Bool {
  @circle.has(person_id) or @next_visit?.newcomer == person_id
}

// Whether everyone but this volunteer is in the circle as before, there's no new newcomer, the
// same people are taken out, and their last visit is the same.
pub spec fn Member.has_only_lost(self, volunteer: Str, was: Member) -> Bool {
  (every friend in @circle { was.circle.has(friend) })
    and (every friend in was.circle { friend == volunteer or @circle.has(friend) })
    and (@next_visit is none or @next_visit == was.next_visit)
    and @taken_out == was.taken_out
    and @last_visited == was.last_visited
}

// A volunteer leaves the circle, and any visit of theirs is dropped.
pub fn Member.part_with(edit self, volunteer: Str) {
  if @next_visit is some(visit) and (visit.host == volunteer or visit.newcomer == volunteer) {
    @next_visit = none
  }

  @circle.retain(friend => friend != volunteer)
}

// They also aren't offered this member again, until they've been introduced afresh.
pub fn Member.take_out(edit self, volunteer: Str) {
  @part_with(volunteer)
  @taken_out.push_unique(volunteer)
}

// ## Being due

// For how many days past their own wish they have waited by this date.
pub spec fn Member.days_overdue_spec(self, date: Date) -> Int {
  match @last_visited {
    some(last) => time.days_between(last, date) - @profile.wishes.every_days
    none => time.days_between(@added_on, date)
  }
}

// Compares their days late, each as a share of the gap that the member asked for.
pub spec fn Member.is_more_overdue(self, than: Member, today: Date) -> Bool {
  @days_overdue_spec(today) * than.profile.wishes.every_days
    > than.days_overdue_spec(today) * @profile.wishes.every_days
}

// A member who has had no visit yet is due from the day that they were added.
pub fn Member.due_on(self) -> Date {
  last = @last_visited else return @added_on
  calendar.days_after(last, @profile.wishes.every_days)
}

// This is negative until they're due.
pub fn Member.days_overdue(self, today: Date) -> Int {
  claim result == @days_overdue_spec(today)

  time.days_between(@due_on(), today)
}

// How late their visit is, in millionths of the gap that they asked for. That's fine enough that
// rounding never makes two members tie.
pub fn Member.urgency(self, today: Date) -> Int {
  claim result == @urgency_spec(today)

  (@days_overdue(today) * 1_000_000).floor_div(@profile.wishes.every_days)
}

pub spec fn Member.urgency_spec(self, today: Date) -> Int {
  (@days_overdue_spec(today) * 1_000_000).floor_div(@profile.wishes.every_days)
}

pub proof fn urgency_keeps_order(a: Member, b: Member, today: Date) {
  claim if a.is_more_overdue(b, today) { a.urgency_spec(today) > b.urgency_spec(today) }

  (gap_a, gap_b) = (a.profile.wishes.every_days, b.profile.wishes.every_days)
  millionths_keep_order(a.days_overdue_spec(today), gap_a, b.days_overdue_spec(today), gap_b)
}

// Two shares that differ do so by at least 1 / (gap_a * gap_b), which is more than a millionth.
proof fn millionths_keep_order(late_a: Int, gap_a: Gap, late_b: Int, gap_b: Gap) {
  claim if late_a * gap_b > late_b * gap_a {
    (late_a * 1_000_000).floor_div(gap_a) > (late_b * 1_000_000).floor_div(gap_b)
  }

  (a, b) = ((late_a * 1_000_000).floor_div(gap_a), (late_b * 1_000_000).floor_div(gap_b))
  prove b * gap_b <= late_b * 1_000_000
  prove (a + 1) * gap_a * gap_b > late_a * 1_000_000 * gap_b
}

// ## Visits

// Whether they have a friend to introduce this volunteer, and room for them.
fn Member.would_meet(self, volunteer: Str) -> Bool {
  not @circle.is_empty()
    and not @circle.has(volunteer)
    and not @taken_out.has(volunteer)
    and @profile.wishes.have_room_for(volunteer, @circle)
}

// Whether they could have this volunteer on this date, alone or as a newcomer. offers.stet adds
// what depends on anyone's availability.
pub spec fn Member.is_open_to_spec(self, volunteer: Str, date: Date) -> Bool {
  wishes = @profile.wishes
  is_welcome = not wishes.is_paused
    and wishes.good_days.has(calendar.weekday_of(date))
    and not wishes.avoid.has(volunteer)
    and not @taken_out.has(volunteer)
  is_friend = @circle.has(volunteer)
  is_newcomer = not is_friend and 1 <= @circle.size < wishes.circle_limit
  is_welcome and match @next_visit {
    some(visit) => is_newcomer and visit.date == date and visit.newcomer is none
    none =>
      (is_friend or is_newcomer) and @days_overdue_spec(date) >= 0 and @last_unanswered != date
  }
}

pub fn Member.is_open_to(self, volunteer: Str, date: Date) -> Bool {
  claim result == @is_open_to_spec(volunteer, date)

  if @next_visit is some(visit) {
    return visit.date == date and visit.newcomer is none and @would_meet(volunteer)
  }

  (@circle.has(volunteer) or @would_meet(volunteer))
    and @profile.wishes.suit(date)
    and date >= @due_on()
    and @last_unanswered != date
}

// Puts the volunteer on a visit, and returns its id, which is `new_id` unless they've joined one.
// If a newcomer has no visit to join, `host` is invited to bring them.
pub fn Member.book(edit self, new_id: Str, volunteer: Str, date: Date, host: Str) -> Text {
  proved require @is_open_to_spec(volunteer, date) and @circle.has(host)
  claim @circle == old @circle
  claim @next_visit is some(booked)
    and booked.id == result
    and booked.date == date
    and if @circle.has(volunteer) { booked.host == volunteer } else { booked.newcomer == volunteer }
  claim if (old @next_visit) is none and not @circle.has(volunteer) { @next_visit?.host == host }
  claim if (old @next_visit) is some(joined) { @next_visit?.host == joined.host }

  visit = match @next_visit {
    some(planned) => Visit { ..planned, newcomer: volunteer }
    none if @circle.has(volunteer) => Visit { id: new_id, date, host: volunteer }
    none => Visit { id: new_id, date, host, newcomer: volunteer, is_invitation: true }
  }

  @next_visit = visit
  visit.id
}

pub fn Member.expects_to_meet(self, newcomer: Str, visit_id: Str, host: Str) -> Bool {
  visit = @next_visit else return false
  visit.id == visit_id and visit.host == host and visit.newcomer == newcomer
}

pub fn Member.accept_invitation(edit self) {
  @next_visit = @next_visit.map(visit => Visit { ..visit, is_invitation: false })
}

// The stand-in has already agreed to go, so there's no invitation left to answer.
pub fn Member.hand_over_visit(edit self, stand_in: Str) {
  proved require @circle.has(stand_in)

  var visit = @next_visit else return
  visit.left_by.push_unique(visit.host)
  visit.host = stand_in
  if visit.newcomer == stand_in { visit.newcomer = none }
  visit.is_invitation = false
  @next_visit = visit
}

// The host goes alone after all.
pub fn Member.drop_newcomer(edit self) {
  var visit = @next_visit else return
  if visit.newcomer.take() is some(newcomer) { visit.left_by.push_unique(newcomer) }
  @next_visit = visit
}

// Frees the member for another visit, if this is the one that they're waiting for.
pub fn Member.end_visit(edit self, visit_id: Str) {
  if @next_visit is some(visit) and visit.id == visit_id { @next_visit = none }
}

// A late report may be of an older visit than the last.
pub fn Member.count_visit(edit self, date: Date) {
  @last_visited = max(date, @last_visited else date)
}

// They're as overdue as before, but nobody is sent back to the same door on the same day.
pub fn Member.note_unanswered(edit self, date: Date) {
  @last_unanswered = max(date, @last_unanswered else date)
}
