import keys
import server/scenarios { anonymous }
import ./scenes { admin, with_server }

with scenarios
with Keys, keys.KeyChecks = scenes.test_keys()

test "the admin adds each supplier once" {
  with_server(() => {
    expect anonymous().post("/suppliers", `{"name":"Andes"}`).status() == 401
    expect admin().post("/suppliers", `{"name":"Andes"}`).text_at("name") == "Andes"
    expect admin().post("/suppliers", `{"name":"ANDES"}`).text_at("code") == "name_taken"
    expect admin().post("/suppliers", `{"name":"Andes "}`).status() == 400
  })
}
