import server/scenarios { day, wait }
import ./helpers { refusal, with_server }

with scenarios

test "a follow-up stays open until a coordinator closes it" {
  with_server(() => {
    (cora, ann, _) = helpers.ann_knows_ruth()
    _ = ann.report(ann.ask().text_at("id"), "no_answer")
    path = "/follow-ups/{cora.client.get("/follow-ups").text_at("items.0.id")}/close"
    expect refusal(ann.client.get("/follow-ups")) == "403 coordinators_only"
    expect refusal(ann.client.post(path, `{}`)) == "403 coordinators_only"

    expect cora.client.post(path, `{"note":"She was at the dentist."}`).status() == 200
    expect refusal(cora.client.post(path, `{}`)) == "409 already_closed"
    expect cora.open_follow_ups().is_empty()
    closed = cora.client.get("/follow-ups?closed=true")
    expect closed.text_at("items.0.closed.note") == "She was at the dentist."
    expect closed.text_at("items.0.closed.by") == cora.id
  })
}

test "a follow-up says who sent its warning, and in what words" {
  with_server(() => {
    (cora, ann, ruth) = helpers.ann_knows_ruth()
    _ = ann.report_noting(ann.ask_for(["2027-03-01"]).text_at("id"), "no_answer", "Curtains shut")
    expect cora.client.get("/follow-ups").json_at("items.0.raised_by")
      == `{"id":"ID","name":"ann","phone":""}`.replace("ID", ann.id)

    // Nobody sent these two.
    _ = ann.ask_for(["2027-03-02"])
    wait(4 * day)
    _ = ann.ask()
    _ = cora.avoid(ruth, ann)
    expect cora.warnings()
      == ["no_answer by ann: Curtains shut", "unreported by nobody: ", "called_off by nobody: "]
  })
}
