// Tests of the whole server. They find each route by themselves, including any that's added later.
import server/access_test { Customer }
import server/request_search
import server/scenarios { anonymous }
import server/two_worlds
import ./helpers { JointVisit, User, log_in, monday, tuesday, with_server }

with scenarios

data Cast { cora: User, host: User, newcomer: User, member: Text }

// The tests that use this learn from its requests how to call each route. So it takes two
// volunteers through each kind, and leaves a joint visit and some follow-ups open for the tests to
// act on. `name` is in each person's and member's name, since that's how a leak is recognized.
fn set_up_circle(name: Str) -> Customer {
  cora = log_in("cora")
  (host, newcomer) = (cora.enlist(name), cora.enlist("{name}-new"))
  member = cora.add_member("{name}-member", every_days: 1, circle_limit: 2)
  _ = cora.introduce(member, host)

  // A member has one open visit at a time, so each step ends its own, until the joint visit.
  cast = Cast { cora, host, newcomer, member }
  cast.send_stand_in()
  cast.shrink_circle()
  cast.go_away_and_withdraw()
  cast.knock_twice()
  cast.arrange_joint_visit()
  cast.introduce_to_second_member("{name}-other")

  Customer {
    people: [host.client, newcomer.client],
    staff: [cora.client],
    staff_only: ["/people", "/people/:id/role", "/members/*", "/visits/:id/host", "/follow-ups/*"],
  }
}

// A stand-in takes two friends, so this leaves the newcomer in the circle.
fn Cast.send_stand_in(self) {
  _ = @cora.introduce(@member, @newcomer)
  visit = @newcomer.ask_for(["2027-03-04"]).text_at("id")
  _ = @cora.set_host(visit, @host)
  _ = @host.withdraw(visit)
}

// Leaves the host as the only friend, with someone taken out and someone on `avoid`.
fn Cast.shrink_circle(self) {
  // The newcomer leaves by being avoided, since they couldn't come back if they were taken out.
  _ = [@cora.avoid(@member, @newcomer), @cora.stop_avoiding(@member, @newcomer)]
  _ = [@cora.introduce(@member, @cora), @cora.take_out(@member, @cora), @cora.avoid(@member, @cora)]
}

// This rules out dates that no later step needs.
fn Cast.go_away_and_withdraw(self) {
  _ = @host.set_availability(
    `{"away":[{"from":"2027-03-06","to":"2027-03-07"}],"visits_per_day":3}`
  )
  _ = @host.withdraw(@host.ask_for(["2027-03-03"]).text_at("id"))
}

// Leaves one follow-up closed and one open. A knock isn't a visit, so the member is still due.
fn Cast.knock_twice(self) {
  knock = `{"outcome":"no_answer","concern":false,"note":"Curtains shut"}`
  for _ in 0..2 {
    _ = @host.client.post("/visits/{@host.ask().text_at("id")}/report", knock)
  }

  follow_up = @cora.client.get("/follow-ups").text_at("items.0.id")
  _ = @cora.client.post("/follow-ups/{follow_up}/close", `{}`)
}

// This needs the newcomer to be outside the circle, as `shrink_circle` leaves them. Their concern
// is only passed on, so the visit stays open.
fn Cast.arrange_joint_visit(self) {
  visit = @newcomer.ask_for([tuesday]).text_at("id")
  _ = @host.accept(visit)
  _ = @newcomer.report_concern(visit, "She sounded confused")
}

// The first member's joint visit has to stay open, so reporting one takes a second member.
fn Cast.introduce_to_second_member(self, name: Str) {
  wishes = `{"every_days":1,"good_days":["mon"],"circle_limit":2,"avoid":["ID"]}`
  profile = `{"name":"NAME","address":"2 Elm","wishes":WISHES}`
    .replace("NAME", name)
    .replace("WISHES", wishes.replace("ID", @cora.id))
  second = @cora.client.post("/members", profile).text_at("id")
  _ = @cora.introduce(second, @host)
  _ = @host.report_introducing(@newcomer.ask_for([monday]).text_at("id"), @newcomer)
}

test "volunteers can't use a coordinator's routes, or reach each other's visits" {
  set_time_limit(5m)

  // Any volunteer may be offered a joint visit, which shows them the member's name and the host,
  // and shows the host who is coming.
  access_test.run(with_server, set_up_circle, [
    :shared("POST /visits"),
    :shared_reply("GET /visits"),
  ])
}

// This sends thousands of generated requests, and fails if one breaks a rule in rules.stet, causes
// a panic or gets a 500.
test "no sequence of requests breaks a rule" (seed: request_search.Seed) {
  request_search.run(with_server, seed, set_up_circle)
}

// This runs in two worlds, and fails if any route sends an outsider something different.
test "nobody outside the circle can tell a member's address or notes" {
  set_time_limit(5m)
  two_worlds.run(with_server, worlds => {
    (cora, ann, ruth) = helpers.ann_knows_ruth()
    (bo, eve) = (cora.enlist("bo"), helpers.join("eve"))
    _ = ann.accept(bo.ask().text_at("id"))
    _ = worlds.secretly(
      owner: cora.client,
      outsiders: [bo.client, eve.client, anonymous()],
      () => cora.client.patch("/members/{ruth}", `{"address":"9 Oak Lane","notes":"Key in pot"}`),
    )
  })
}

test "a friend whom the member now avoids can't tell where they've moved" {
  set_time_limit(5m)
  two_worlds.run(with_server, worlds => {
    (cora, ann, ruth) = helpers.ann_knows_ruth()
    _ = ann.report(ann.ask_for(["2027-03-01"]).text_at("id"), "no_answer")
    visit = ann.with_key().ask().text_at("id")
    _ = cora.avoid(ruth, ann)
    _ = worlds.secretly(
      owner: cora.client,
      outsiders: [ann.client],
      () => cora.client.patch("/members/{ruth}", `{"address":"9 Oak Lane","notes":"Key in pot"}`),
    )
    _ = [ann.with_key().ask(), ann.accept(visit), ann.withdraw(visit), ann.set_host(visit, ann)]
  })
}

// Offers follow a member's wishes, so a volunteer can work out those that bear on their own offers.
test "no volunteer can tell a wish that doesn't change their own offers" {
  set_time_limit(5m)
  two_worlds.run(with_server, worlds => {
    (cora, ann, ruth) = helpers.ann_knows_ruth()
    (bo, eve) = (cora.enlist("bo"), helpers.join("eve"))
    _ = ann.report(ann.ask_for(["2027-03-01"]).text_at("id"), "no_answer")
    visit = ann.accept(bo.ask().text_at("id")).text_at("id")
    wishes = `{"every_days":30,"circle_limit":9,"avoid":["ID"]}`.replace("ID", eve.id)
    _ = worlds.secretly(
      owner: cora.client,
      outsiders: [ann.client, bo.client, eve.client],
      () => cora.revise(ruth, wishes),
    )
    for outsider in [ann, bo, eve] { _ = outsider.set_host(visit, eve) }
  })
}

test "only coordinators and its writer can tell what a report's note says" {
  set_time_limit(5m)
  is_by_host = each(true, false)
  two_worlds.run(with_server, worlds => {
    JointVisit { cora, ann, bo, visit, .. } = helpers.joint_visit()
    cy = cora.enlist("cy")
    (writer, other) = if is_by_host { (ann, bo) } else { (bo, ann) }
    outcome = if is_by_host { "visited" } else { "no_answer" }
    _ = worlds.secretly_either(
      owner: writer.client,
      outsiders: [other.client, cy.client, anonymous()],
      () => writer.report_noting(visit, outcome, "All was well"),
      () => writer.report_noting(visit, outcome, "Ruth was upset with the other visitor"),
    )
    _ = [other.withdraw(visit), cy.withdraw(visit)]
  })
}

test "a host can't tell that the newcomer has sent a warning that was passed on" {
  set_time_limit(5m)
  two_worlds.run(with_server, worlds => {
    JointVisit { cora, ann, bo, visit, .. } = helpers.joint_visit()
    _ = worlds.secretly(
      owner: cora.client,
      outsiders: [ann.client],
      () => bo.report_concern(visit, "Ann was sharp with her"),
    )
  })
}

// Invitations follow a friend's availability, so only what doesn't bear on them is hidden.
test "no other volunteer can tell someone's availability" {
  set_time_limit(5m)
  two_worlds.run(with_server, worlds => {
    JointVisit { ann, bo, .. } = helpers.joint_visit()
    eve = helpers.join("eve")
    _ = worlds.secretly(
      owner: ann.client,
      outsiders: [bo.client, eve.client, anonymous()],
      () => ann.set_availability(`{"away":[{"from":"2028-01-01"}],"visits_per_day":20}`),
    )
    _ = [bo.availability_of(ann), eve.availability_of(ann)]
  })
}
