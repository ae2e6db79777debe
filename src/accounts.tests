import keys
import server/scenarios { anonymous }
import ./scene { publisher, with_server }

with scenarios, Keys, keys.KeyChecks = scene.fake_keys()

test "the publisher adds an account" {
  with_server(() => {
    body = `{"name":"Rima","role":"staff"}`
    expect anonymous().post("/accounts", body).status() == 401
    expect publisher().post("/accounts", body).body == `{"id":2,"name":"Rima","role":"staff"}`
    expect publisher().post("/accounts", `{"name":" ","role":"staff"}`).status() == 400
  })
}
