import keys
import server/scenarios
import ./scenes { admin, with_server }

with scenarios
with Keys, keys.KeyChecks = scenes.test_keys()

test "only an admin hands out tokens, and a new token ends the last one" {
  with_server(() => {
    bea = scenes.add_account("bea", :buyer)
    expect bea.get("/suppliers").status() == 200
    expect bea.post("/accounts/2/token", "").status() == 403
    expect admin().post("/accounts/2/token", "").status() == 201
    expect bea.get("/suppliers").status() == 401
  })
}

test "a revoked token stops working" {
  with_server(() => {
    bea = scenes.add_account("bea", :buyer)
    expect admin().get("/accounts").text_at("items.1.name") == "bea"
    expect admin().delete("/accounts/2/token").status() == 204
    expect bea.get("/suppliers").status() == 401
  })
}

test "a revoked admin can't get a new token from a request that they had already begun" {
  with_server(() => {
    ada = scenes.add_account("ada", :admin)
    held =
      scenes.interrupt(ada, "POST /accounts/2/token", () => admin().delete("/accounts/2/token"))
    expect held.status() == 401
  })
}

test "a supplier's account names its supplier, and no other does" {
  with_server(() => {
    _ = scenes.add_supplier("Andes")
    expect admin().post("/accounts", `{"name":"a","role":"supplier"}`).status() == 400
    expect admin().post("/accounts", `{"name":"a","role":"shop","supplier_id":1}`).status() == 400
    expect admin().post("/accounts", `{"name":"a","role":"supplier","supplier_id":2}`).status()
      == 404
  })
}
