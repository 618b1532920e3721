// Scenes of who may read a report's note.
import server/scenarios
import ./helpers { JointVisit, with_server }

with scenarios

test "a newcomer can't read what the host wrote" {
  with_server(() => {
    JointVisit { cora, ann, bo, ruth, visit } = helpers.joint_visit()
    note = "Ruth doesn't want Bo back"
    reply = ann.report_concern(visit, note)
    expect reply.status() == 200 and reply.text_at("note") == note
    if each(false, true) { expect cora.avoid(ruth, bo).status() == 200 }

    expect ann.see(visit).text_at("note") == note
    expect cora.client.get("/members/{ruth}/visits").text_at("items.0.note") == note
    expect bo.see(visit).text_at("note") == ""
    expect bo.client.get("/past-visits").text_at("items.0.note") == ""
    expect cora.warnings() == ["concern by ann: {note}"]
  })
}

test "a host can't read what the newcomer wrote, unless they're a coordinator" {
  with_server(() => {
    JointVisit { cora, ann, bo, visit, .. } = helpers.joint_visit()
    expect bo.report_noting(visit, "no_answer", "Curtains shut").status() == 200
    expect bo.see(visit).text_at("note") == "Curtains shut"
    expect ann.see(visit).text_at("note") == ""

    _ = cora.set_role(ann, "coordinator")
    expect ann.see(visit).text_at("note") == "Curtains shut"
    _ = cora.set_role(ann, "volunteer")
    expect ann.client.get("/past-visits").text_at("items.0.note") == ""
  })
}

test "a retry doesn't show a newcomer the note that the host has since written" {
  with_server(() => {
    (cora, ann, _) = helpers.ann_knows_ruth()
    bo = cora.enlist("bo").with_key()
    visit = bo.ask_for(["2027-03-01"]).text_at("id")
    _ = ann.report_noting(visit, "visited", "Bo was late")
    again = bo.ask_for(["2027-03-01"])
    expect again.text_at("status") == "visited" and again.text_at("note") == ""
  })
}
