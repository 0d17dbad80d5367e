import keys
import server/scenarios
import ./scenes { add_account, admin, server_keys, with_server }

with scenarios, Keys, keys.KeyChecks = server_keys()

test "an admin sets the scores and the tolerance, and the others read them" {
  with_server(() => {
    expect admin().get("/tolerance").int_at("tolerance_mm") == 500
    scenes.set_tolerance(250)
    scenes.set_score("crack", 2)
    scenes.set_score("crack", 3)

    for role in ["contractor", "reviewer"] {
      other = add_account(role, role)
      expect other.get("/defect-types").json_at("items") == `[{"code":"crack","score":3}]`
      expect other.get("/tolerance").int_at("tolerance_mm") == 250
      expect other.put("/defect-types/crack", `{"score":0}`).status() == 403
      expect other.put("/tolerance", `{"tolerance_mm":0}`).status() == 403
    }
  })
}

test "a code with capitals and a negative number are refused" {
  with_server(() => {
    expect admin().put("/defect-types/Crack", `{"score":3}`).status() == 400
    expect admin().put("/defect-types/crack", `{"score":-1}`).status() == 400
    expect admin().put("/tolerance", `{"tolerance_mm":-1}`).status() == 400
  })
}
