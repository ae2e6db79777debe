import json
import keys
import server/scenarios
import ./scene { publisher, with_server }

with scenarios, Keys, keys.KeyChecks = scene.fake_keys()

test "staff find a reader by name, and change their address" {
  with_server(() => {
    staff = scene.add_staff()
    _ = scene.add_reader("Karim Saab")
    id = scene.add_reader("Nour Haddad")
    moved = staff.put("/readers/{id}", `{"name":"Nour Haddad","address":"Hamra"}`)
    expect moved.body == `{"id":2,"name":"Nour Haddad","address":"Hamra"}`
    expect staff.get("/readers?name=hadd").json_at("items") == "[{moved.body}]"
    expect staff.get("/readers?name=%25").int_at("items.size") == 0
    expect staff.get("/readers").int_at("items.size") == 2
    expect staff.put("/readers/99", `{"name":"Nobody"}`).status() == 404
  })
}

// The names that this search finds, from every page.
fn found(search: Str, limit: Int = 100) -> List<Text> {
  path = "/readers?limit={limit}&name={search.percent_encode()}"
  var page = publisher().get(path), names = List<Text>()
  loop {
    for at in 0..page.int_at("items.size") { names.push(page.text_at("items.{at}.name")) }
    next = json.parse(page.body).at("next").opt_text() else return names
    expect page.int_at("items.size") == limit
    page = publisher().get("{path}&after={next}")
  }
}

test "a search ignores accents, vowel marks and hamzas, and names come back as they were typed" {
  with_server(() => {
    for name in ["Élie Khoury", "Elie Saab", "أحمد", "مُحَمَّد"] { _ = scene.add_reader(name) }
    for search in ["ELIE", "élie", "E\u{301}lie"] {
      expect found(search) == ["Élie Khoury", "Elie Saab"]
    }

    for search in ["احمد", "إحمد"] { expect found(search) == ["أحمد"] }
    expect found("محمد") == ["مُحَمَّد"]
    expect found("%").is_empty()
  })
}
