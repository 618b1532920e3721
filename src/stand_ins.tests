// Scenes of a coordinator sending a stand-in.
import tasks
import server/scenarios { day, kill, start, wait }
import ./helpers { JointVisit, User, monday, refusal, tuesday, with_server }

with scenarios

data Cast { cora: User, ann: User, bo: User, cy: User, ruth: Text }

// Ruth knows Ann and then Bo, but not Cy.
fn two_friends() -> Cast {
  (cora, ann, ruth) = helpers.ann_knows_ruth()
  (bo, cy) = (cora.enlist("bo"), cora.enlist("cy"))
  expect cora.introduce(ruth, bo).status() == 200
  Cast { cora, ann, bo, cy, ruth }
}

// Returns the visit's id.
fn book(asker: User, date: Str) -> Text { asker.ask_for([date]).text_at("id") }

test "a visit moves to its stand-in, who reports it" {
  with_server(() => {
    Cast { cora, ann, bo, ruth, .. } = two_friends()
    visit = book(ann, monday)
    reply = cora.set_host(visit, bo)
    expect reply.status() == 200 and reply.text_at("status") == "planned"
    expect reply.text_at("id") == visit and reply.text_at("date") == monday
    expect reply.text_at("host.id") == bo.id and reply.text_at("member.id") == ruth

    kill()
    start([])
    listed = bo.client.get("/visits")
    expect listed.text_at("items.0.id") == visit
    expect listed.text_at("items.0.member.address") == "1 Ruth Street"
    for path in ["/visits", "/past-visits"] {
      expect ann.client.get(path).int_at("items.size") == 0
    }

    for refused in [ann.see(visit), ann.report(visit, "visited"), ann.withdraw(visit)] {
      expect refused.status() == 404
    }

    expect bo.report(visit, "visited").status() == 200
    expect cora.look_up(ruth).text_at("last_visited") == monday
    expect cora.open_follow_ups().is_empty()
  })
}

test "an invitation becomes planned, and its stand-in introduces the newcomer" {
  with_server(() => {
    Cast { cora, ann, bo, cy, ruth } = two_friends()
    _ = ann.set_availability(`{"away":[{"from":"2027-03-08"}]}`)
    invitation = cy.ask_for([tuesday])
    visit = invitation.text_at("id")
    same = cora.set_host(visit, ann)
    expect same.status() == 200 and same.text_at("status") == "invited"
    expect same.body == invitation.body

    reply = cora.set_host(visit, bo)
    expect reply.status() == 200 and reply.text_at("status") == "planned"
    expect reply.text_at("newcomer.id") == cy.id
    expect refusal(ann.ask()) == "409 nobody_due"

    wait(day)
    expect bo.report_introducing(visit, cy).status() == 200
    expect cora.circle_of(ruth) == ["ann", "bo", "cy"]
  })
}

test "refusals to change a host come in order" {
  with_server(() => {
    Cast { cora, ann, bo, .. } = two_friends()
    (visit, nobody) = (book(ann, tuesday), User { ..bo, id: "nobody" })
    for caller in [ann, bo] {
      expect refusal(caller.set_host(visit, bo)) == "403 coordinators_only"
    }

    for caller in [cora, ann] {
      for body in [`{}`, `{"host":null}`, `{"host":7}`] {
        expect caller.client.put("/visits/{visit}/host", body).status() == 400
      }
    }

    expect refusal(ann.set_host(visit, ann)) == "403 coordinators_only"
    expect refusal(ann.set_host("nothing", nobody)) == "403 coordinators_only"
    for host in [bo, nobody] {
      expect refusal(cora.set_host("nothing", host)) == "404 not_found"
    }

    expect refusal(cora.set_host(visit, nobody)) == "400 unknown_person"

    _ = cora.set_role(bo, "waiting")
    expect refusal(bo.set_host(visit, bo)) == "403 coordinators_only"
    expect refusal(cora.set_host(visit, bo)) == "409 cannot_host"
    expect ann.see(visit).text_at("host.id") == ann.id

    _ = ann.withdraw(visit)
    for host in [ann, bo] { expect refusal(cora.set_host(visit, host)) == "409 ended" }
    expect refusal(cora.set_host(visit, nobody)) == "400 unknown_person"
  })
}

// The message with which this stand-in is refused for Ruth's visit, which has to stay as it was.
fn why_not(cora: User, ruth: Str, stand_in: User) -> Text {
  before = cora.look_up(ruth)
  reply = cora.set_host(before.text_at("next_visit.id"), stand_in)
  expect refusal(reply) == "409 cannot_host" and cora.look_up(ruth).body == before.body
  reply.text_at("message")
}

test "the coordinator is told why someone can't stand in" {
  with_server(() => {
    Cast { cora, ann, bo, cy, ruth } = two_friends()
    visit = book(ann, tuesday)
    expect why_not(cora, ruth, helpers.join("eve")) == "they're waiting to be let in"
    for stranger in [cy, cora] {
      expect why_not(cora, ruth, stranger) == "they haven't been introduced to the member"
    }

    _ = cora.avoid(ruth, cy)
    expect why_not(cora, ruth, cy) == "the member would prefer not to see them"
    for availability in [`{"days":["mon"]}`, `{"away":[{"from":"2027-03-02","to":"2027-03-02"}]}`] {
      _ = bo.set_availability(availability)
      expect why_not(cora, ruth, bo) == "they aren't free on that date"
    }

    _ = bo.set_availability(`{"visits_per_day":1}`)
    _ = cora.introduce(cora.add_member("Sam"), bo)
    other = book(bo, tuesday)
    expect why_not(cora, ruth, bo) == "they're full on that date"
    expect cora.set_host(other, bo).status() == 200
    _ = bo.report(other, "no_answer")
    expect why_not(cora, ruth, bo) == "they're full on that date"

    _ = bo.set_availability(`{"visits_per_day":2}`)
    expect cora.set_host(visit, bo).status() == 200
  })
}

test "a newcomer stands in only once they've been introduced, and then goes alone" {
  with_server(() => {
    JointVisit { cora, bo, ruth, visit, .. } = helpers.joint_visit()
    expect why_not(cora, ruth, bo) == "they haven't been introduced to the member"

    _ = cora.introduce(ruth, bo)
    reply = cora.set_host(visit, bo)
    expect reply.text_at("host.id") == bo.id and reply.json_at("newcomer") == "null"
    expect bo.client.get("/visits").int_at("items.size") == 1
  })
}

test "a newcomer who stands in is full only by their other visits" {
  with_server(() => {
    JointVisit { cora, bo, ruth, visit, .. } = helpers.joint_visit()
    for member in [ruth, cora.add_member("Sam")] { _ = cora.introduce(member, bo) }
    other = book(bo, monday)
    _ = bo.set_availability(`{"visits_per_day":1}`)
    expect why_not(cora, ruth, bo) == "they're full on that date"

    _ = bo.withdraw(other)
    expect cora.set_host(visit, bo).status() == 200
    expect refusal(bo.ask_for([monday])) == "409 not_free"
  })
}

test "a host who is replaced has room again, and hasn't withdrawn" {
  with_server(() => {
    Cast { cora, ann, bo, cy, ruth } = two_friends()
    _ = cora.introduce(cora.add_member("Sam"), ann)
    _ = ann.set_availability(`{"visits_per_day":1}`)
    visit = book(ann, tuesday)
    expect refusal(cy.ask_for([tuesday])) == "409 nobody_due"
    expect cora.set_host(visit, bo).text_at("member.id") == ruth

    reply = cy.ask_for([tuesday])
    expect reply.status() == 201 and reply.text_at("status") == "invited"
    expect reply.text_at("host.id") == ann.id and reply.text_at("member.name") == "Sam"
  })
}

test "someone who withdrew can stand in, and the visit then follows their availability" {
  with_server(() => {
    Cast { cora, ann, bo, .. } = two_friends()
    expect bo.withdraw(book(bo, tuesday)).status() == 204
    visit = book(ann, tuesday)
    expect cora.set_host(visit, bo).status() == 200

    _ = ann.set_availability(`{"days":["mon"]}`)
    expect bo.status_of(visit) == "planned"
    _ = bo.set_availability(`{"days":["mon"]}`)
    expect bo.status_of(visit) == "canceled" and cora.open_follow_ups() == ["called_off Ruth"]
  })
}

test "someone with an invitation to answer can stand in, and withdraw like any host" {
  with_server(() => {
    Cast { cora, ann, bo, cy, .. } = two_friends()
    _ = cora.introduce(cora.add_member("Sam"), bo)
    (visit, invitation) = (book(ann, tuesday), book(cy, tuesday))
    expect cora.set_host(visit, bo).status() == 200 and bo.status_of(invitation) == "invited"
    expect bo.withdraw(visit).status() == 204 and bo.status_of(visit) == "canceled"
    expect cora.open_follow_ups().is_empty()
  })
}

test "a stand-in can be recorded after the visit's day, until it lapses" {
  with_server(() => {
    Cast { cora, ann, bo, .. } = two_friends()
    visit = book(ann, monday)
    wait(2 * day)
    expect cora.set_host(visit, bo).text_at("date") == monday
    wait(day)
    expect bo.status_of(visit) == "unreported"
    expect refusal(cora.set_host(visit, ann)) == "409 ended"
  })
}

test "a retry neither shows the old host their visit nor sends a stand-in again" {
  with_server(() => {
    Cast { cora, ann, bo, .. } = two_friends()
    visit = book(ann.with_key(), tuesday)
    first = cora.with_key().set_host(visit, bo)
    expect ann.with_key().ask_for([tuesday]).status() == 404

    _ = cora.set_host(visit, ann)
    expect cora.with_key().set_host(visit, bo).body == first.body
    expect ann.see(visit).text_at("host.id") == ann.id
  })
}

test "someone who is sent on two visits as they ask for a third gets only as many as they allow" {
  with_server(() => {
    Cast { cora, ann, bo, .. } = two_friends()
    for name in ["Sam", "Tom"] {
      member = cora.add_member(name)
      for friend in [ann, bo] { _ = cora.introduce(member, friend) }
    }

    booked = [book(ann, tuesday), book(ann, tuesday)]
    _ = bo.set_availability(`{"visits_per_day":1}`)
    statuses = simulate(only: [], () => tasks.map_index(3, i => {
      if i < 2 { cora.set_host(booked[i], bo).status() } else { bo.ask_for([tuesday]).status() }
    }))

    expect statuses.count(status => status == 409) == 2
    expect bo.client.get("/visits").int_at("items.size") == 1
  })
}
