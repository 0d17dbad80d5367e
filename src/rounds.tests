import keys
import server/scenarios { anonymous }
import ./scenes { contractor, server_keys, with_server }

with scenarios, Keys, keys.KeyChecks = server_keys()

test "anyone who's signed in can list the rounds, which begin with Initial" {
  with_server(() => {
    expect contractor("Acme").get("/rounds").json_at("items") == `[{"id":1,"name":"Initial"}]`
    expect anonymous().get("/rounds").status() == 401
  })
}
