import keys
import server/scenarios { anonymous }
import ./scenes { admin, server_keys, with_server, with_token }

with scenarios, Keys, keys.KeyChecks = server_keys()

test "only an admin adds accounts" {
  with_server(() => {
    new = `{"name":"eve","role":"admin"}`
    expect anonymous().post("/accounts", new).status() == 401
    expect with_token("guess", "a token that was never issued").post("/accounts", new).status()
      == 401
    expect scenes.add_account("ann", "contractor").post("/accounts", new).status() == 403
    expect scenes.add_account("rita", "reviewer").post("/accounts", new).status() == 403
    expect scenes.add_account("al", "admin").post("/accounts", new).status() == 201
    expect admin().post("/accounts", `{"name":"eve","role":"mayor"}`).status() == 400
  })
}
