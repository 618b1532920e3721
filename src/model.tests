// Runs the server beside a plain model of its rules, on random weeks in a small congregation. The
// model shares no code with the server. It keeps plain lists, which `Model` names, and searches
// them where the server has an index. Due dates and full days are worked out from its list of
// visits.
import json { Json }
import random { Rng }
import time
import server/scenarios { Reply, day, kill, start, wait }
import ./helpers { User, with_server }

with scenarios

type Who = cora | ann | bo | cy

// Days are counted from Monday, March 1. A run has too few steps to leave that year.
const day_names: List<Text> = ["mon", "tue", "wed", "thu", "fri", "sat", "sun"]

fn date_of(day_number: Int) -> Text {
  first = time.Date { year: 2027, month: 3, day: 1 }
  "{first.plus_days(day_number) else panic("that's too far off")}"
}

data Wishes {
  every_days: Int,
  good_days: List<Text>,
  limit: Int,
  avoid: List<Who>,
  is_paused: Bool,
}

data Homebound {
  id: Text,
  added: Int,
  wishes: Wishes,
  circle: List<Who> = [],
  knocks: List<Int> = [],  // the days on which they didn't answer
  taken_out: List<Who> = [],
}

type Status = invited | planned | visited | no_answer | canceled | unreported

data Visit {
  id: Text,
  member: Int,
  on: Int,
  host: Who,
  newcomer: Who?,
  status: Status,
  note: Text = "",
  writer: Who? = none,
  could_be_made: Bool = false,  // It was open when its day came, and its host hasn't withdrawn.
  ever_on: List<Who> = [],      // everyone who was on it at the start of any step
}

fn Visit.is_open(self) -> Bool { @status is :invited | :planned }
fn Visit.includes(self, who: Who) -> Bool { @host == who or @newcomer == who }

data FollowUp { reason: Text, visit_id: Text, raised_by: Text? = none, note: Text = "" }

data Span { from: Int, to: Int? }
data Availability { days: List<Text> = day_names, away: List<Span> = [], per_day: Int? = none }

fn Availability.is_away(self, on: Int) -> Bool {
  @away.any(span => on >= span.from and not (span.to is some(to) and on > to))
}

fn Availability.is_free(self, on: Int) -> Bool { @days.has(day_names[on % 7]) and not @is_away(on) }

type Model {
  users: List<User>,
  availability: List<Availability> = List.filled(Who.all.size, Availability {}),
  waiting: List<Who> = [],
  coordinators: List<Who> = [:cora],
  members: List<Homebound> = [],
  visits: List<Visit> = [],
  follow_ups: List<FollowUp> = [],
  withdrawals: List<(Who, Int)> = [],  // hosts, and the days that they withdrew from
  passed_over: List<(Who, Int)> = [],  // hosts, and the days after an invitation that they ignored
  today: Int = 0,
}

fn Model.user(self, who: Who) -> User { @users[Int(who)] }

fn Model.open_visit(self, member: Int) -> Int? {
  @visits.find_where(visit => visit.member == member and visit.is_open())
}

fn Model.due(self, member: Int) -> Int {
  counted = @visits.filter(visit => visit.member == member and visit.status is :visited)
  last = counted.map(visit => visit.on).max() else return @members[member].added
  last + @members[member].wishes.every_days
}

fn Model.lateness(self, member: Int) -> F64 {
  F64(@today - @due(member)) / F64(@members[member].wishes.every_days)
}

fn Model.steady(self, member: Int) -> Int {
  @members[member].circle.count(who => {
    availability = @availability[Int(who)]
    days_away = List.filled_by(28, i => @today + i).count(on => availability.is_away(on))
    days_away < 14 and @members[member].wishes.good_days.any(name => availability.days.has(name))
  })
}

fn Model.needs_cover(self, member: Int) -> Bool {
  Homebound { wishes, circle, .. } = @members[member]
  first = max(@today, @due(member))
  for on in first..first + 14 {
    is_good = wishes.good_days.has(day_names[on % 7])
    if is_good and circle.any(who => @availability[Int(who)].is_free(on)) { return false }
  }

  not wishes.is_paused
}

fn Model.end(edit self, at: Int, status: Status, follow_up: Str?) {
  @visits[at].status = status
  if follow_up is some(reason) {
    @follow_ups.push(FollowUp { reason, visit_id: @visits[at].id })
  }
}

// "ok", or a refusal's code.
fn outcome(reply: Reply) -> Text {
  if reply.status() < 300 { "ok" } else { reply.text_at("error") }
}

// ## What coordinators do

fn Homebound.welcomes(self, who: Who, on: Int) -> Bool {
  Wishes { good_days, limit, avoid, is_paused, .. } = @wishes
  not is_paused
    and good_days.has(day_names[on % 7])
    and not avoid.has(who)
    and (@circle.has(who) or @circle.size < limit)
}

// Takes this person out of the circle, and calls off any visit of theirs.
fn Model.part(edit self, member: Int, who: Who) {
  @members[member].circle.retain(friend => friend != who)
  if @open_visit(member) is some(at) and @visits[at].includes(who) {
    @end(at, :canceled, "called_off")
  }
}

fn Model.add_member(edit self, every_days: Int) {
  id = @user(:cora).add_member("Member {@members.size}", every_days: every_days)
  wishes = Wishes { every_days, good_days: day_names, limit: 3, avoid: [], is_paused: false }
  @members.push(Homebound { id, added: @today, wishes })
}

fn Model.revise(edit self, member: Int, wishes: Wishes) {
  body = json.object()
    .put("every_days", wishes.every_days)
    .put("good_days", wishes.good_days)
    .put("circle_limit", wishes.limit)
    .put("avoid", wishes.avoid.map(who => @user(who).id))
    .put("is_paused", wishes.is_paused)
  got = outcome(@user(:cora).revise(@members[member].id, body.finish()))
  if @members[member].wishes.avoid.any(who => not wishes.avoid.has(who)) {
    expect got == "still_avoided"
    return
  }

  fits = @members[member].circle.count(who => not wishes.avoid.has(who)) <= wishes.limit
  expect got == if fits { "ok" } else { "circle_too_large" }
  if not fits { return }

  @members[member].wishes = wishes
  for who in wishes.avoid { @part(member, who) }
  at = @open_visit(member) else return
  visit = @visits[at]
  if Who.all.any(who => visit.includes(who) and not @members[member].welcomes(who, visit.on)) {
    @end(at, :canceled, "called_off")
  }
}

fn Model.stop_avoiding(edit self, member: Int, who: Who) {
  got = outcome(@user(:cora).stop_avoiding(@members[member].id, @user(who)))
  expect got == if @members[member].wishes.avoid.has(who) { "ok" } else { "not_found" }
  @members[member].wishes.avoid.retain(other => other != who)
}

fn Model.introduce(edit self, member: Int, who: Who) {
  Homebound { id, circle, wishes, .. } = @members[member]
  newcomer = @open_visit(member).map(at => @visits[at])?.newcomer
  places = Who.all.count(other => other == who or other == newcomer or circle.has(other))
  expected = if @waiting.has(who) {
    "not_a_volunteer"
  } else if wishes.avoid.has(who) {
    "avoided"
  } else if places > wishes.limit {
    "circle_full"
  } else {
    "ok"
  }

  expect outcome(@user(:cora).introduce(id, @user(who))) == expected
  if expected != "ok" { return }
  @members[member].circle.push_unique(who)
  @members[member].taken_out.retain(other => other != who)
}

fn Model.remove_friend(edit self, member: Int, who: Who) {
  reply = @user(:cora).take_out(@members[member].id, @user(who))
  is_friend = @members[member].circle.has(who)
  expect reply.status() == if is_friend { 200 } else { 404 }
  if not is_friend { return }
  @part(member, who)
  @members[member].taken_out.push(who)
}

fn Model.set_role(edit self, who: Who, role: Str) {
  got = outcome(@user(:cora).set_role(@user(who), role))
  expect got == if who is :cora { "own_role" } else { "ok" }
  if who is :cora { return }
  @coordinators.retain(other => other != who)
  if role == "coordinator" { @coordinators.push(who) }
  @waiting.retain(other => other != who)
  if role != "waiting" { return }
  @waiting.push(who)
  for member in 0..@members.size { @part(member, who) }
}

fn Model.set_host(edit self, sender: Who, who: Who, at: Int) {
  (visit, availability) = (@visits[at], @availability[Int(who)])
  others = @visits.count(other => {
    other.id != visit.id
      and other.on == visit.on
      and other.includes(who)
      and other.status != :canceled
  })

  can_go = not @waiting.has(who)
    and @members[visit.member].circle.has(who)
    and @members[visit.member].welcomes(who, visit.on)
    and availability.is_free(visit.on)
    and not (availability.per_day is some(most) and others >= most)
  expected = if not @coordinators.has(sender) {
    "coordinators_only"
  } else if not visit.is_open() {
    "ended"
  } else if who != visit.host and not can_go {
    "cannot_host"
  } else {
    "ok"
  }

  reply = @user(sender).set_host(visit.id, @user(who))
  expect outcome(reply) == expected
  if expected != "ok" { return }
  if who != visit.host { @visits[at] = Visit { ..visit, host: who, status: :planned } }
  if who == visit.newcomer { @visits[at].newcomer = none }
  expect json.try_decode<ShownVisit>(reply.body) == @show(@visits[at], sender)
}

// ## What volunteers do

data SentSpan is Json { from: Text, to: Text? }

fn Model.set_availability(edit self, sender: Who, who: Who, availability: Availability) {
  away =
    availability.away.map(span => SentSpan { from: date_of(span.from), to: span.to.map(date_of) })
  body = json.object()
    .put("days", availability.days)
    .put("away", away)
    .put("visits_per_day", availability.per_day)
  expected = if sender != who and not @coordinators.has(sender) {
    "coordinators_only"
  } else if @waiting.has(sender) {
    "volunteers_only"
  } else {
    "ok"
  }

  expect outcome(@user(sender).set_availability_of(@user(who), body.finish())) == expected
  if expected != "ok" { return }
  @availability[Int(who)] = availability
  for at in 0..@visits.size {
    visit = @visits[at]
    if not visit.is_open() or visit.on < @today or availability.is_free(visit.on) { continue }
    if visit.host == who { @end(at, :canceled, "called_off") }
    if visit.newcomer == who { @leave(who, at) }
  }
}

fn Model.has_time(self, who: Who, on: Int) -> Bool {
  availability = @availability[Int(who)]
  taken =
    @visits.count(visit => visit.on == on and visit.includes(who) and visit.status != :canceled)
  availability.is_free(on) and not (availability.per_day is some(most) and taken >= most)
}

fn Model.hosts(self, member: Int, on: Int) -> List<Who> {
  @members[member].circle.filter(who => {
    @has_time(who, on) and not @withdrawals.has((who, on)) and not @passed_over.has((who, on))
  })
}

fn Model.could_visit(self, who: Who, member: Int, on: Int) -> Bool {
  homebound = @members[member]
  is_friend = homebound.circle.has(who)
  if not homebound.welcomes(who, on) or homebound.taken_out.has(who) { return false }
  if not is_friend and (homebound.circle.is_empty() or @steady(member) > 1) { return false }
  has_host = is_friend or not @hosts(member, on).is_empty()
  at = @open_visit(member)
    else return has_host and on >= @due(member) and not homebound.knocks.has(on)
  not is_friend and @visits[at].on == on and @visits[at].newcomer is none
}

// With no days, they ask for the week from tomorrow.
fn Model.ask(edit self, who: Who, days: List<Int>) {
  reply = if days.is_empty() {
    @user(who).ask()
  } else {
    @user(who).ask_for(days.map(on => date_of(on)))
  }

  asked = if days.is_empty() { List.filled_by(7, i => @today + 1 + i) } else { days.sorted() }
  left = asked.filter(on => @has_time(who, on))
  var openings = List<(Int, Int)>()
  for member in 0..@members.size {
    for on in left {
      if @could_visit(who, member, on) { openings.push((member, on)) }
    }
  }

  expected = if @waiting.has(who) {
    "volunteers_only"
  } else if @visits.any(visit => visit.status is :invited and visit.host == who) {
    "invitation_waiting"
  } else if left.is_empty() {
    "not_free"
  } else if openings.is_empty() {
    "nobody_due"
  } else {
    "ok"
  }

  expect outcome(reply) == expected
  if expected != "ok" { return }
  (member, on) = openings.sorted_by(((which, _)) => -@lateness(which))[0]
  (id, circle) = (reply.text_at("id"), @members[member].circle)
  if @open_visit(member) is some(at) {
    expect id == @visits[at].id
    @visits[at].newcomer = who
  } else if circle.has(who) {
    @visits.push(Visit { id, member, on, host: who, newcomer: none, status: :planned })
  } else {
    host = @hosts(member, on)[0]
    @visits.push(Visit { id, member, on, host, newcomer: who, status: :invited })
  }
}

// Returns whether the request worked. `refusals` are in the order in which they're given.
fn Model.check(self, reply: Reply, who: Who, visit: Visit, refusals: List<(Text, Bool)>) -> Bool {
  first: List<(Text, Bool)> = [
    ("volunteers_only", @waiting.has(who)),
    ("not_found", not visit.includes(who)),
  ]
  expected =
    (first + refusals).first_where(refusal => refusal.1).map(refusal => copy refusal.0) else "ok"
  expect outcome(reply) == expected
  expected == "ok"
}

fn Model.accept(edit self, who: Who, at: Int) {
  visit = @visits[at]
  reply = @user(who).accept(visit.id)
  if @check(reply, who, visit, [
    ("hosts_only", visit.host != who),
    ("ended", not visit.is_open()),
  ]) {
    @visits[at].status = :planned
  }
}

fn Model.withdraw(edit self, who: Who, at: Int) {
  visit = @visits[at]
  if @check(@user(who).withdraw(visit.id), who, visit, [("ended", not visit.is_open())]) {
    @leave(who, at)
  }
}

fn Model.leave(edit self, who: Who, at: Int) {
  visit = @visits[at]
  if visit.host == who {
    @visits[at].could_be_made = false
    @withdrawals.push((who, visit.on))
  }

  if visit.status is :planned and visit.host != who {
    @visits[at].newcomer = none
  } else {
    @end(at, :canceled, none)
  }
}

data Report { was_answered: Bool, concern: Bool, introduced: Who?, note: Text }

fn Model.report(edit self, who: Who, at: Int, report: Report) {
  Report { was_answered, concern, introduced, note } = report
  visit = @visits[at]
  body = json.object()
    .put("outcome", if was_answered { "visited" } else { "no_answer" })
    .put("concern", concern)
    .put("introduced", introduced.map(newcomer => @user(newcomer).id))
    .put("note", note)
  reply = @user(who).client.post("/visits/{visit.id}/report", body.finish())
  is_expected = introduced is none or (visit.is_open() and introduced == visit.newcomer)
  obstacles: List<(Text, Bool)> = [
    ("already_reported", visit.status is :visited | :no_answer),
    ("hosts_only", was_answered and visit.host != who),
    ("canceled", was_answered and visit.status is :canceled and not visit.could_be_made),
    ("too_early", (was_answered or visit.newcomer == who) and @today < visit.on),
    ("not_expected", was_answered and not is_expected),
  ]

  is_warning = not was_answered or concern
  reason = if was_answered { "concern" } else { "no_answer" }
  follow_up = FollowUp { reason, visit_id: visit.id, raised_by: who.name, note }
  if is_warning and visit.ever_on.has(who) and not visit.includes(who) and not @waiting.has(who) {
    expect reply.status() == 202 and reply.body == json.object().put("id", visit.id).finish()
    @follow_ups.push(follow_up)
    return
  }

  is_passed_on = is_warning and obstacles.any(obstacle => obstacle.1)
  if not @check(reply, who, visit, if is_passed_on { [] } else { obstacles }) { return }

  if is_warning { @follow_ups.push(follow_up) }
  if not is_passed_on { @take_report(who, at, report) }
  expect reply.status() == if is_passed_on { 202 } else { 200 }
  expect json.try_decode<ShownVisit>(reply.body) == @show(@visits[at], who)
}

fn Model.take_report(edit self, who: Who, at: Int, report: Report) {
  Report { was_answered, introduced, note, .. } = report
  visit = @visits[at]
  @visits[at].note = note
  @visits[at].writer = who
  if was_answered {
    @end(at, :visited, none)
    if introduced is some(newcomer) { @members[visit.member].circle.push_unique(newcomer) }
  } else {
    @end(at, :no_answer, none)
    @members[visit.member].knocks.push(min(visit.on, @today))
  }
}

fn Model.pass_days(edit self, days: Int) {
  wait(days * day)
  @today += days
  @users = Who.all.map(who => helpers.log_in(who.name))  // A long run outlasts a session.
  for at in 0..@visits.size {
    visit = @visits[at]
    if not visit.is_open() or @today < visit.on + 3 { continue }
    if visit.status is :invited {
      for later in 1..=14 { @passed_over.push((visit.host, visit.on + later)) }
    }

    @end(at, :unreported, "unreported")
  }
}

// ## Comparing the two

data Named { name: Text }
data Door { id: Text, address: Text? }

data ShownVisit is Json {
  id: Text,
  status: Status,
  date: Text,
  member: Door,
  host: Named,
  newcomer: Named?,
  note: Text,
}

data ShownWishes { avoid: List<Text> }
data ShownMember is Json { wishes: ShownWishes, circle: List<Named>, next_visit: ShownVisit? }
data ShownVisits is Json { items: List<ShownVisit> }
data ShownFollowUp { reason: Text, raised_by: Named?, note: Text, visit: ShownVisit }
data ShownFollowUps is Json { items: List<ShownFollowUp> }
data BoardLine { id: Text, due_on: Text, days_overdue: Int, steady_friends: Int, needs_cover: Bool }
data Board is Json { items: List<BoardLine> }

fn Model.fetch<T: Json + Owned>(self, who: Who, path: Str) -> T {
  json.try_decode<T>(@user(who).client.get(path).body) else panic("that reply has another shape")
}

fn Model.show(self, visit: Visit, to: Who) -> ShownVisit {
  address: Text? = if visit.is_open() and visit.host == to {
    "1 Member {visit.member} Street"
  } else {
    none
  }

  ShownVisit {
    id: visit.id,
    status: visit.status,
    date: date_of(visit.on),
    member: Door { id: @members[visit.member].id, address },
    host: Named { name: visit.host.name },
    newcomer: visit.newcomer.map(who => Named { name: who.name }),
    note: if visit.writer == to or @coordinators.has(to) { visit.note } else { "" },
  }
}

fn Model.compare_member(self, member: Int) {
  shown = @fetch<ShownMember>(:cora, "/members/{@members[member].id}")
  expect shown.wishes.avoid == @members[member].wishes.avoid.map(who => @user(who).id)
  expect shown.circle == @members[member].circle.map(who => Named { name: who.name })
  expect shown.next_visit == @open_visit(member).map(at => @show(@visits[at], :cora))
}

fn Model.compare_all(self) {
  for member in 0..@members.size { @compare_member(member) }
  board = List
    .filled_by(@members.size, member => member)
    .sorted_by(member => (@members[member].wishes.is_paused, -@lateness(member)))
    .map(member => BoardLine {
      id: @members[member].id,
      due_on: date_of(@due(member)),
      days_overdue: max(@today - @due(member), 0),
      steady_friends: @steady(member),
      needs_cover: @needs_cover(member),
    })

  expect @fetch<Board>(:cora, "/members").items == board

  follow_ups = @fetch<ShownFollowUps>(:cora, "/follow-ups?limit=200").items.map(shown => {
    ShownFollowUp { reason, raised_by, note, visit } = shown
    FollowUp { reason, visit_id: visit.id, raised_by: raised_by?.name, note }
  })

  expect follow_ups.sorted_by(it => "{it}") == @follow_ups.sorted_by(it => "{it}")

  for who in Who.all.filter(who => not @waiting.has(who)) {
    own = @visits.filter(visit => visit.includes(who)).sorted_by(visit => visit.on)
    for (path, is_open) in [("/visits", true), ("/past-visits", false)] {
      listed = @fetch<ShownVisits>(who, "{path}?limit=200").items
      expected = own.filter(visit => visit.is_open() == is_open).map(visit => @show(visit, who))
      expect listed.size == expected.size and expected.all(visit => listed.has(visit))
      dates = expected.map(visit => visit.date)
      expect listed.map(visit => visit.date) == if is_open { dates } else { dates.reversed() }
    }
  }
}

// ## Random steps

fn pick<T: Copy>(edit rng: Rng, items: [T]) -> T { items[rng.below(items.size)] }

const gaps = [1, 2, 3, 7]

fn random_wishes(edit rng: Rng, avoided: List<Who>) -> Wishes {
  Wishes {
    every_days: pick(edit rng, gaps),
    good_days: rng.sample(day_names, pick(edit rng, [2, 5, 7])),
    limit: pick(edit rng, [1, 2, 2, 3]),
    avoid: rng.sample(Who.all, pick(edit rng, [0, 0, 1])) + avoided.filter(_ => rng.chance(0.7)),
    is_paused: rng.chance(0.1),
  }
}

fn random_span(edit rng: Rng, today: Int) -> Span {
  from = today + pick(edit rng, [-3, 0, 1, 2, 7, 14, 15, 16])
  Span { from, to: if rng.chance(0.3) { none } else { from + pick(edit rng, [0, 1, 6, 12, 13]) } }
}

fn random_availability(edit rng: Rng, today: Int) -> Availability {
  Availability {
    days: rng.sample(day_names, pick(edit rng, [1, 5, 7, 7])),
    away: List.filled_by(rng.below(3), _ => random_span(edit rng, today)),
    per_day: pick(edit rng, [none, some(1), some(1), some(2)]),
  }
}

// It's usually an open visit, and someone who is on it, since little else is allowed.
fn Model.act_on_visit(edit self, edit rng: Rng, anyone: Who) {
  if @visits.is_empty() { return }
  any_visit = rng.below(@visits.size)
  at = if rng.chance(0.7) {
    @open_visit(rng.below(@members.size)) else any_visit
  } else {
    any_visit
  }

  Visit { host, newcomer, .. } = copy @visits[at]
  who = pick(edit rng, [host, host, host, newcomer else host, newcomer else host, anyone])
  match rng.below(6) {
    0 => @accept(who, at)
    1 => @withdraw(who, at)
    else => @report(who, at, Report {
      was_answered: rng.chance(0.7),
      concern: rng.chance(0.3),
      introduced: pick(edit rng, [none, newcomer, newcomer, newcomer, some(anyone)]),
      note: "Note {rng.below(100)}",
    })
  }
}

// Few circles have a second friend, so the stand-in is often introduced first.
fn Model.send_stand_in(edit self, edit rng: Rng, anyone: Who, member: Int) {
  if @visits.is_empty() { return }
  at = @open_visit(member) else rng.below(@visits.size)
  who = pick(edit rng, [anyone, @visits[at].newcomer else anyone])
  if rng.chance(0.5) { @introduce(@visits[at].member, who) }
  @set_host(pick(edit rng, [:cora, :cora, :cora, anyone]), who, at)
}

// Each kind of step is drawn in proportion to its weight.
table Step         | weight: F64 {
  ask              | 35
  act_on_visit     | 32
  pass_days        | 10
  revise           | 7
  introduce        | 7
  remove_friend    | 3
  set_role         | 3
  add_member       | 2
  set_availability | 15
  send_stand_in    | 15
  stop_avoiding    | 5
  crash            | 1
}

fn random_step(edit rng: Rng) -> Step {
  Step.all[rng.weighted(Step.all.map(step => step.weight)) else panic("some step has a weight")]
}

fn Model.take_step(edit self, edit rng: Rng) {
  for edit visit in @visits {
    if visit.is_open() and visit.on <= @today { visit.could_be_made = true }
    visit.ever_on = Who.all.filter(who => visit.includes(who) or visit.ever_on.has(who))
  }

  (who, member) = (pick(edit rng, Who.all), rng.below(@members.size))
  match random_step(edit rng) {
    :ask =>
      @ask(who, List.filled_by(rng.below(4), _ => @today + pick(edit rng, [0, 0, 0, 1, 2, 7])))
    :act_on_visit => @act_on_visit(edit rng, who)
    :pass_days => @pass_days(pick(edit rng, [1, 1, 2, 3]))
    :revise => @revise(member, random_wishes(edit rng, @members[member].wishes.avoid))
    :introduce => @introduce(member, who)
    :remove_friend =>
      @remove_friend(member, pick(edit rng, [who, @members[member].circle.last() else who]))
    :set_role => @set_role(who, pick(edit rng, ["waiting", "volunteer", "coordinator"]))
    :add_member => @add_member(pick(edit rng, gaps))
    :set_availability => {
      sender = pick(edit rng, [who, who, :cora, pick(edit rng, Who.all)])
      @set_availability(sender, who, random_availability(edit rng, @today))
    }
    :send_stand_in => @send_stand_in(edit rng, who, member)
    :stop_avoiding => @stop_avoiding(member, copy @members[member].wishes.avoid.last() else who)
    :crash => {
      kill()
      start([])
    }
  }

  @compare_member(member)
}

// Nothing that happens to a visit once its day has come, short of a report or its host's own
// withdrawal, keeps that host from saying that it took place.
fn Model.report_what_was_made(edit self) {
  for who in copy @waiting { @set_role(who, "volunteer") }
  for at in 0..@visits.size {
    Visit { host, status, could_be_made, .. } = copy @visits[at]
    if not could_be_made or status is :visited | :no_answer { continue }
    @report(host, at, Report { was_answered: true, concern: true, introduced: none, note: "Late" })
    expect @visits[at].status is :visited
  }
}

// Whatever has happened to a visit, everyone who was ever on it can still get a warning through.
fn Model.warn_of_every_visit(edit self, edit rng: Rng) {
  for at in 0..@visits.size {
    for who in copy @visits[at].ever_on {
      opened = @follow_ups.size
      @report(who, at, Report {
        was_answered: rng.chance(0.5),
        concern: true,
        introduced: pick(edit rng, [none, some(pick(edit rng, Who.all))]),
        note: "Last",
      })

      expect @follow_ups.size == opened + 1
    }
  }
}

test "the server agrees with a plain model of the rules" (seed: u64) {
  set_time_limit(5m)
  with_server(() => {
    cora = helpers.log_in("cora")
    var rng = random.new(seed)
    var model = Model { users: [cora, cora.enlist("ann"), cora.enlist("bo"), cora.enlist("cy")] }
    for member in 0..3 {
      model.add_member(pick(edit rng, gaps))
      model.introduce(member, pick(edit rng, Who.all))
    }

    for _ in 0..8 {
      for _ in 0..14 { model.take_step(edit rng) }
      model.compare_all()
    }

    model.report_what_was_made()
    model.warn_of_every_visit(edit rng)
    model.compare_all()
  })
}
