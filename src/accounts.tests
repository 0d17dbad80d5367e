import keys
import tasks
import server/scenarios { Reply, TestClient, anonymous }
import server/test_db
import ./replies { bad_field }
import ./scenes { admin, server_keys, with_server, with_token }

with scenarios, Keys, keys.KeyChecks = server_keys()

test "only an admin adds accounts" {
  with_server(() => {
    new = `{"name":"eve","role":"admin"}`
    expect anonymous().post("/accounts", new).status() == 401
    expect with_token("guess", "a token that was never issued").post("/accounts", new).status()
      == 401
    expect scenes.add_account("ann", "contractor").post("/accounts", new).status() == 403
    expect scenes.add_account("rita", "reviewer").post("/accounts", new).status() == 403
    expect scenes.add_account("al", "admin").post("/accounts", new).status() == 201
    expect admin().post("/accounts", `{"name":"eve","role":"mayor"}`).status() == 400
  })
}

test "a token stops working once it's replaced or revoked" {
  with_server(() => {
    first = scenes.add_account("al", "admin")
    expect first.get("/accounts").json_at("items.1") == `{"id":2,"name":"al","role":"admin"}`

    second = with_token("al", admin().post("/accounts/2/token", "").text_at("token"))
    expect first.get("/accounts").status() == 401
    expect second.get("/accounts").status() == 200

    expect admin().delete("/accounts/2/token").status() == 204
    expect second.get("/accounts").status() == 401
    expect admin().post("/accounts/3/token", "").status() == 404
  })
}

test "ADMIN_TOKEN's account can't be given a second token, or be reported as revoked" {
  with_server(() => {
    expect admin().call(each("DELETE", "POST"), "/accounts/1/token", "").status() == 409
    expect test_db.rows("select id from account where token_hash is not null").is_empty()
  })
}

test "after any two changes of token, an account answers only to what the last success left it" {
  (id, methods) = (each(1, 2), [each("DELETE", "POST"), each("DELETE", "POST")])
  with_server(() => {
    (al, boss) = (scenes.add_account("al", "admin"), scenes.add_account("boss", "admin"))
    var holders: List<TestClient> = [if id == 1 { admin() } else { al }], current: Int? = 0
    for method in methods {
      reply = boss.call(method, "/accounts/{id}/token", "")
      if reply.status() == 204 { current = none }
      if reply.status() == 201 {
        current = holders.size
        holders.push(with_token("new", reply.text_at("token")))
      }

      for at, holder in holders {
        expect holder.get("/tolerance").status() == if current == some(at) { 200 } else { 401 }
      }
    }
  })
}

// `send_around` holds a request up by sending its body slowly, so it needs one even for a route
// that reads none.
const unread_body: Str = `{}`

// Lets a request sign in, and runs `meanwhile` before its body has arrived.
fn send_around(
  client: TestClient,
  method: Str,
  path: Str,
  body: Str,
  meanwhile: concurrent fn(),
) -> Reply {
  (reply, _) = tasks.all(
    () => client.with_slow_body(1s).call(method, path, body),
    () => {
      scenarios.wait(100ms)
      meanwhile()
    },
  )

  reply
}

test "an admin can't undo their own revocation with a request that's under way" {
  with_server(() => {
    eve = scenes.add_account("eve", "admin")
    reply = send_around(eve, "POST", "/accounts/2/token", unread_body, () => {
      expect admin().delete("/accounts/2/token").status() == 204
    })

    expect reply.status() == 401
    expect test_db.rows("select id from account where token_hash is not null").is_empty()
  })
}

// Returns who may use the route, and a body that it takes. A new route has to be added here.
fn valid_write(route: Str) -> (Role, Text) {
  runs = "\"runs\":[{scenes.run(:upstream, 100)}]"
  match route {
    "POST /accounts" => (:admin, `{"name":"al","role":"admin"}`)
    "POST /accounts/:id/token" | "DELETE /accounts/:id/token" => (:admin, unread_body)
    "POST /pipes" | "PUT /pipes/:id" => (:admin, scenes.pipe_json(route))
    "POST /rounds" => (:admin, scenes.round_json("2027", [scenes.round_entry(1)]))
    "PUT /defect-types/:code" => (:admin, `{"score":1}`)
    "PUT /tolerance" => (:admin, `{"tolerance_mm":1}`)
    "POST /surveys" => (:contractor, "\{\"pipe_id\":1,{runs}\}")
    "PUT /surveys/:id" => (:contractor, "\{{runs}\}")
    "DELETE /surveys/:id" => (:contractor, unread_body)
    "POST /surveys/:id/accept" => (:reviewer, `{"revision":1}`)
    "POST /surveys/:id/return" => (:reviewer, `{"revision":1,"reason":"Too dark."}`)
    else => panic("valid_write has no request for {route}")
  }
}

test "no route saves a write whose token was revoked or replaced after it signed in" {
  ending = each("DELETE", "POST")
  with_server(() => {
    (ann, pipe) = (scenes.contractor("ann"), scenes.add_pipe("Elm"))
    for (method, pattern) in scenarios.served_routes() {
      if method == "GET" { continue }
      (role, body) = valid_write("{method} {pattern}")
      added = admin().post("/accounts", json.object().put("name", "eve").put("role", role).finish())
      (account, eve) = (added.int_at("id"), with_token("eve", added.text_at("token")))
      crew = if role is :contractor { eve } else { ann }
      survey = scenes.submit(crew, pipe, [scenes.run(:upstream, 100)]).int_at("id")
      path = pattern
        .replace("/accounts/:id", "/accounts/{account}")
        .replace("/pipes/:id", "/pipes/{pipe}")
        .replace("/surveys/:id", "/surveys/{survey}")
        .replace(":code", "crack")

      reply = send_around(eve, method, path, body, () => {
        expect admin().call(ending, "/accounts/{account}/token", "").status() < 300
      })

      expect (pattern, reply.status()) == (pattern, 401)

      // The token was all that was wrong with it.
      renewed = with_token("eve", admin().post("/accounts/{account}/token", "").text_at("token"))
      expect send_around(renewed, method, path, body, () => {}).status() < 300
    }
  })
}

test "a reviewer can't list accounts or take over a token" {
  with_server(() => {
    rita = scenes.add_account("rita", "reviewer")
    expect rita.get("/accounts").status() == 403
    expect rita.post("/accounts/1/token", "").status() == 403
    expect rita.delete("/accounts/1/token").status() == 403
  })
}

test "an account's name has 1 to 100 characters, and may be a space" {
  with_server(() => {
    expect admin().post("/accounts", `{"name":" ","role":"contractor"}`).status() == 201
    for name in ["", "é".repeat(101)] {
      new = json.object().put("name", name).put("role", "contractor").finish()
      expect bad_field(admin().post("/accounts", new)) == "name"
    }
  })
}
