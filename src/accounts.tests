import keys
import tasks
import server/scenarios { Reply, TestClient, anonymous }
import server/test_db
import ./scenes { admin, server_keys, with_server, with_token }

with scenarios, Keys, keys.KeyChecks = server_keys()

test "only an admin adds accounts" {
  with_server(() => {
    new = `{"name":"eve","role":"admin"}`
    expect anonymous().post("/accounts", new).status() == 401
    expect with_token("guess", "a token that was never issued").post("/accounts", new).status()
      == 401
    expect scenes.add_account("ann", "contractor").post("/accounts", new).status() == 403
    expect scenes.add_account("rita", "reviewer").post("/accounts", new).status() == 403
    expect scenes.add_account("al", "admin").post("/accounts", new).status() == 201
    expect admin().post("/accounts", `{"name":"eve","role":"mayor"}`).status() == 400
  })
}

test "a token stops working once it's replaced or revoked" {
  with_server(() => {
    first = scenes.add_account("al", "admin")
    expect first.get("/accounts").json_at("items.1") == `{"id":2,"name":"al","role":"admin"}`

    second = with_token("al", admin().post("/accounts/2/token", "").text_at("token"))
    expect first.get("/accounts").status() == 401
    expect second.get("/accounts").status() == 200

    expect admin().delete("/accounts/2/token").status() == 204
    expect second.get("/accounts").status() == 401
    expect admin().post("/accounts/3/token", "").status() == 404
  })
}

// Lets a request sign in, and runs `meanwhile` before its body has arrived.
fn send_around(
  client: TestClient,
  method: Str,
  path: Str,
  body: Str,
  meanwhile: concurrent fn(),
) -> Reply {
  (reply, _) = tasks.all(
    () => client.with_slow_body(1s).call(method, path, body),
    () => {
      scenarios.wait(100ms)
      meanwhile()
    },
  )

  reply
}

test "an admin can't undo their own revocation with a request that's under way" {
  with_server(() => {
    eve = scenes.add_account("eve", "admin")
    reply = send_around(eve, "POST", "/accounts/2/token", "\{      \}", () => {
      expect admin().delete("/accounts/2/token").status() == 204
    })

    expect reply.status() == 401
    expect test_db.rows("select id from account where token_hash is not null").is_empty()
  })
}

test "a reviewer can't list accounts or take over a token" {
  with_server(() => {
    rita = scenes.add_account("rita", "reviewer")
    expect rita.get("/accounts").status() == 403
    expect rita.post("/accounts/1/token", "").status() == 403
    expect rita.delete("/accounts/1/token").status() == 403
  })
}
