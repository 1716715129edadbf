import keys
import server/scenarios { anonymous }
import ./scenes { admin, with_server }

with scenarios
with Keys, keys.KeyChecks = scenes.test_keys()

test "the admin adds each supplier once" {
  with_server(() => {
    expect anonymous().post("/suppliers", `{"name":"Andes"}`).status() == 401
    expect admin().post("/suppliers", `{"name":"Andes"}`).text_at("name") == "Andes"
    expect admin().post("/suppliers", `{"name":"ANDES"}`).text_at("code") == "name_taken"
    expect admin().post("/suppliers", `{"name":"Andes "}`).status() == 400
  })
}

test "a supplier is shown only itself" {
  with_server(() => {
    (_, id) = (scenes.add_supplier("Andes"), scenes.add_supplier("Boreal"))
    listed = scenes.add_account("sam", :supplier, id).get("/suppliers")
    expect listed.int_at("items.size") == 1 and listed.text_at("items.0.name") == "Boreal"
    expect scenes.add_account("bea", :buyer).get("/suppliers").int_at("items.size") == 2
  })
}
