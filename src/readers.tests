import keys
import server/scenarios
import ./scene { with_server }

with scenarios, Keys, keys.KeyChecks = scene.fake_keys()

test "staff find a reader by name, and change their address" {
  with_server(() => {
    staff = scene.add_staff()
    _ = scene.add_reader("Karim Saab")
    id = scene.add_reader("Nour Haddad")
    moved = staff.put("/readers/{id}", `{"name":"Nour Haddad","address":"Hamra"}`)
    expect moved.body == `{"id":2,"name":"Nour Haddad","address":"Hamra"}`
    expect staff.get("/readers?name=hadd").json_at("items") == "[{moved.body}]"
    expect staff.get("/readers?name=%25").int_at("items.size") == 0
    expect staff.get("/readers").int_at("items.size") == 2
    expect staff.put("/readers/99", `{"name":"Nobody"}`).status() == 404
  })
}
