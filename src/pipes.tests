import keys
import server/scenarios { anonymous }
import ./replies { bad_field }
import ./scenes { add_account, admin, correct, pipe_json, server_keys, with_server }

with scenarios, Keys, keys.KeyChecks = server_keys()

test "an admin keeps the pipes, and the others read them" {
  with_server(() => {
    (_, id) = (scenes.add_pipe("Elm"), scenes.add_pipe("Oak"))
    expect correct(id, pipe_json("Oak", length_mm: 90_000)).status() == 200
    expect correct(99, pipe_json("Ash")).status() == 404
    expect anonymous().get("/pipes").status() == 401

    for role in ["contractor", "reviewer"] {
      other = add_account(role, role)
      expect other.get("/pipes").int_at("items.size") == 2
      expect other.get("/pipes?name=Oak").int_at("items.0.id") == id
      expect other.get("/pipes/{id}").int_at("length_mm") == 90_000
      expect other.post("/pipes", pipe_json("Ash")).status() == 403
      expect other.put("/pipes/{id}", pipe_json("Oak", rate: 999)).status() == 403
    }
  })
}

test "a pipe needs a name of its own, a length and a rate" {
  with_server(() => {
    (_, id) = (scenes.add_pipe("Elm"), scenes.add_pipe("Oak"))
    expect admin().post("/pipes", pipe_json("Elm")).status() == 409
    expect correct(id, pipe_json("Elm")).status() == 409
    expect admin().post("/pipes", pipe_json("Ash", length_mm: 0)).status() == 400
    expect admin().post("/pipes", pipe_json("Ash", rate: -1)).status() == 400
  })
}

test "adding or correcting a pipe replies with the pipe as it's then stored" {
  with_server(() => {
    expect admin().post("/pipes", pipe_json("Elm")).body == admin().get("/pipes/1").body
    round = scenes.open_round("2027", [scenes.round_entry(1)])
    expect correct(1, pipe_json("Oak", 90_000, 300, round_id: round)).body
      == admin().get("/pipes/1").body
  })
}

test "a pipe's name has 1 to 100 characters and is compared exactly, and its manholes may repeat" {
  with_server(() => {
    for name in [" ", "Elm", "elm ", "é".repeat(100)] {
      added = admin().post("/pipes", pipe_json(name).replace("MH-2", "MH-1"))
      expect added.status() == 201 and added.text_at("name") == name
    }

    for name in ["", "é".repeat(101)] {
      expect bad_field(admin().post("/pipes", pipe_json(name))) == "name"
    }
  })
}
