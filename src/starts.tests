// A subscription whose start staff didn't choose never leaps over an issue that the reader lacks.
import keys
import server/scenarios { Reply }
import ./scene { add_issues, add_reader, dollars, publisher, subscribe, with_server }

with scenarios, Keys, keys.KeyChecks = scene.fake_keys()

fn figures(reply: Reply, fields: [Str]) -> List<Text> { fields.map(field => reply.json_at(field)) }

fn issues_of(added: Reply) -> (Int, Int) {
  expect added.status() == 201
  (added.int_at("first_issue"), added.int_at("last_issue"))
}

fn owed() -> List<Text> {
  figures(publisher().get("/reports/owed"), ["received", "copies_owed"])
}

fn void(id: Int) {
  expect publisher().post("/subscriptions/{id}/void", "").status() == 204
}

test "a subscription that's voided and entered again doesn't jump past its renewal" {
  with_server(() => {
    add_issues(1, 6)
    nour = add_reader("Nour")
    mistake = subscribe(nour, 3, dollars("900")).int_at("id")
    _ = subscribe(nour, 3, dollars("90"))
    void(mistake)

    scene.expect_first_issue_needed(subscribe(nour, 3, dollars("90")), 1)
    expect owed() == ["90.00", "3"]
    expect issues_of(subscribe(nour, 3, dollars("90"), 1)) == (1, 3)
    expect owed() == ["180.00", "6"]
    expect issues_of(subscribe(nour, 3, dollars("90"))) == (7, 9)
  })
}
