import server/scenarios { day, wait }
import ./helpers { log_in, refusal, with_server }

with scenarios

test "a reported visit counts, and the member isn't offered again until they're due" {
  with_server(() => {
    (cora, ann, ruth) = helpers.ann_knows_ruth()
    visit = ann.ask().text_at("id")
    expect refusal(ann.report(visit, "visited")) == "409 too_early"

    wait(2 * day)
    done = ann.client.post("/visits/{visit}/report", `{"outcome":"visited","note":"We had tea."}`)
    expect done.text_at("status") == "visited" and not done.contains("Ruth Street")
    expect refusal(ann.report(visit, "visited")) == "409 already_reported"
    expect cora.look_up(ruth).text_at("last_visited") == "2027-03-02"
    expect cora.client.get("/members/{ruth}/visits").text_at("items.0.note") == "We had tea."
    expect ann.client.get("/visits").int_at("items.size") == 0
    expect ann.client.get("/past-visits").text_at("items.0.id") == visit

    expect refusal(ann.ask_for(["2027-03-03", "2027-03-08"])) == "409 nobody_due"
    expect ann.ask().text_at("date") == "2027-03-09"
  })
}

test "nobody sees or reports another's visit" {
  with_server(() => {
    (cora, ann, ruth) = helpers.ann_knows_ruth()
    bo = cora.enlist("bo")
    _ = cora.introduce(ruth, bo)
    visit = ann.ask_for(["2027-03-01"]).text_at("id")
    expect bo.client.get("/visits/{visit}").status() == 404
    expect bo.report(visit, "visited").status() == 404
    expect refusal(bo.client.get("/members/{ruth}/visits")) == "403 coordinators_only"
    expect ann.status_of(visit) == "planned"
  })
}
