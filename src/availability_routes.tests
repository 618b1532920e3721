// Scenes of volunteers saying when they're free or away.
import tasks
import server/scenarios { day, kill, start, wait }
import ./helpers { JointVisit, User, refusal, with_server }

with scenarios

const at_first =
  `{"days":["mon","tue","wed","thu","fri","sat","sun"],"away":[],"visits_per_day":null}`

test "a volunteer replaces their availability, and a coordinator reads the same" {
  with_server(() => {
    (cora, ann, _) = helpers.ann_knows_ruth()
    expect ann.availability_of(ann).body == at_first
    expect ann.set_availability(`{"visits_per_day":2}`).int_at("visits_per_day") == 2

    reply = ann.set_availability(
      `{"days":["wed","fri"],"away":[{"from":"2027-03-03","to":"2027-03-03"}]}`
    )
    expect reply.status() == 200 and reply.json_at("days") == `["wed","fri"]`
    expect reply.json_at("away") == `[{"from":"2027-03-03","to":"2027-03-03"}]`
    expect reply.json_at("visits_per_day") == "null"

    kill()
    start([])
    expect cora.availability_of(ann).body == reply.body
    expect cora.availability_of(cora).body == at_first
    expect ann.set_availability(`{}`).body == at_first
  })
}

test "a span with no end is shown with a null" {
  with_server(() => {
    (_, ann, _) = helpers.ann_knows_ruth()
    for body in [`{"away":[{"from":"2027-03-01"}]}`, `{"away":[{"from":"2027-03-01","to":null}]}`] {
      expect ann.set_availability(body).json_at("away") == `[{"from":"2027-03-01","to":null}]`
    }
  })
}

fn many_spans(count: Size) -> Text {
  spans = List.filled(count, `{"from":"0001-01-01","to":"9999-12-31"}`)
  `{"away":[SPANS]}`.replace("SPANS", spans.join(","))
}

test "availability that's out of range is refused, and changes nothing" {
  with_server(() => {
    (_, ann, _) = helpers.ann_knows_ruth()
    expect ann.set_availability(many_spans(20)).int_at("away.size") == 20
    kept = ann.set_availability(`{"visits_per_day":20}`)
    expect kept.status() == 200 and ann.set_availability(many_spans(21)).status() == 400
    for body in [
      `{"away":[{"from":"2027-03-04","to":"2027-03-03"}]}`,
      `{"away":[{"to":"2027-03-03"}]}`,
      `{"away":[{"from":"2027-02-30"}]}`,
      `{"days":[]}`,
      `{"days":null}`,
      `{"days":["monday"]}`,
      `{"days":["mon","tue","wed","thu","fri","sat","sun","mon"]}`,
      `{"visits_per_day":0}`,
      `{"visits_per_day":21}`,
    ] {
      expect ann.set_availability(body).status() == 400
    }

    expect ann.availability_of(ann).body == kept.body
  })
}

// Reading and setting have to be refused alike.
fn refusal_for(caller: User, of: User) -> Text {
  refused = refusal(caller.availability_of(of))
  expect refusal(caller.set_availability_of(of, `{}`)) == refused
  refused
}

test "availability is for that volunteer and coordinators, and survives changes of role" {
  with_server(() => {
    (cora, ann, _) = helpers.ann_knows_ruth()
    (bo, nobody) = (cora.enlist("bo"), User { ..ann, id: "nobody" })
    expect cora.set_availability_of(ann, `{"days":["wed"]}`).status() == 200
    for other in [ann, nobody] { expect refusal_for(bo, other) == "403 coordinators_only" }
    expect refusal_for(cora, nobody) == "404 not_found"

    _ = cora.set_role(ann, "waiting")
    expect refusal_for(ann, ann) == "403 volunteers_only"
    expect refusal_for(ann, bo) == "403 coordinators_only"
    expect cora.availability_of(ann).json_at("days") == `["wed"]`
    expect cora.set_availability_of(ann, `{"days":["thu"]}`).status() == 200

    _ = cora.set_role(ann, "volunteer")
    expect ann.availability_of(ann).json_at("days") == `["thu"]`
  })
}

test "a retry doesn't show someone's availability to a former coordinator" {
  with_server(() => {
    (cora, ann, _) = helpers.ann_knows_ruth()
    bo = cora.enlist("bo").with_key()
    _ = cora.set_role(bo, "coordinator")
    expect bo.set_availability_of(ann, `{}`).status() == 200
    _ = cora.set_role(bo, "volunteer")
    expect refusal(bo.set_availability_of(ann, `{}`)) == "409 already_done"
  })
}

// ## When availability changes

test "a host who goes away has their visit called off, and can still report it on its day" {
  with_server(() => {
    (cora, ann, ruth) = helpers.ann_knows_ruth()
    visit = ann.ask_for(["2027-03-01"]).text_at("id")
    sender = if each(true, false) { ann } else { cora }
    expect sender.set_availability_of(ann, `{"away":[{"from":"2027-03-01"}]}`).status() == 200
    expect ann.status_of(visit) == "canceled" and cora.open_follow_ups() == ["called_off Ruth"]
    expect cora.client.get("/members").text_at("items.0.due_on") == "2027-03-01"
    expect cora.top_line() == "one_person, 0 steady, needs cover"

    expect ann.report(visit, "visited").status() == 200
    expect cora.look_up(ruth).text_at("last_visited") == "2027-03-01"
  })
}

test "an invitation is called off too, and only on the dates that its host can't make" {
  with_server(() => {
    (cora, ann, _) = helpers.ann_knows_ruth()
    _ = cora.introduce(cora.add_member("Sam"), ann)
    kept = ann.ask_for(["2027-03-03"]).text_at("id")
    invitation = cora.ask_for(["2027-03-02"]).text_at("id")
    _ = ann.set_availability(`{"days":["wed"]}`)
    expect ann.status_of(kept) == "planned" and cora.open_follow_ups() == ["called_off Sam"]

    wait(day)
    expect refusal(ann.report(invitation, "visited")) == "409 canceled"
  })
}

test "a newcomer who is no longer free is taken to have withdrawn" {
  with_server(() => {
    (cora, ann, _) = helpers.ann_knows_ruth()
    (bo, cy) = (cora.enlist("bo"), cora.enlist("cy"))
    invitation = bo.ask_for(["2027-03-04"]).text_at("id")
    _ = cora.set_availability_of(bo, `{"days":["mon"]}`)
    expect ann.status_of(invitation) == "canceled"

    visit = cy.ask_for(["2027-03-04"]).text_at("id")
    _ = ann.accept(visit)
    _ = cy.set_availability(`{"days":["mon"]}`)
    expect ann.status_of(visit) == "planned" and ann.see(visit).json_at("newcomer") == "null"
    expect cora.open_follow_ups().is_empty()
  })
}

test "lowering the visits per day cancels nothing" {
  with_server(() => {
    (cora, ann, _) = helpers.ann_knows_ruth()
    _ = cora.introduce(cora.add_member("Sam"), ann)
    visits = [ann, cora].map(user => user.ask_for(["2027-03-02"]).text_at("id"))
    _ = ann.set_availability(`{"visits_per_day":1}`)
    for visit in visits { expect ann.accept(visit).text_at("status") == "planned" }
  })
}

test "a visit is left alone once its day is over where the congregation is" {
  helpers.with_server_in("America/Chicago", () => {
    (_, ann, _) = helpers.ann_knows_ruth()
    visit = ann.ask_for(["2027-03-01"]).text_at("id")
    is_over = each(true, false)
    wait(if is_over { 22h } else { 20h })  // It's Tuesday in UTC either way.
    _ = ann.set_availability(`{"away":[{"from":"2027-03-01"}]}`)
    expect ann.status_of(visit) == if is_over { "planned" } else { "canceled" }
  })
}

test "someone who goes away just as they're booked or invited is left on no visit" {
  with_server(() => {
    (cora, ann, _) = helpers.ann_knows_ruth()
    bo = cora.enlist("bo")
    _ = simulate(only: [], () => tasks.map_index(3, i => match i {
      0 => ann.ask().status()
      1 => bo.ask().status()
      else => cora.set_availability_of(ann, `{"away":[{"from":"2027-03-01"}]}`).status()
    }))

    expect ann.client.get("/visits").int_at("items.size") == 0
  })
}
