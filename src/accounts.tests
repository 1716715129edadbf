import keys
import server/scenarios { TestClient }
import ./scenes { admin, with_server }

with scenarios
with Keys, keys.KeyChecks = scenes.test_keys()

test "only an admin hands out tokens, and a new token ends the last one" {
  with_server(() => {
    bea = scenes.add_account("bea", :buyer)
    expect bea.get("/suppliers").status() == 200
    expect bea.post("/accounts/2/token", "").status() == 403
    expect admin().post("/accounts/2/token", "").status() == 201
    expect bea.get("/suppliers").status() == 401
  })
}

test "a revoked token stops working" {
  with_server(() => {
    bea = scenes.add_account("bea", :buyer)
    expect admin().get("/accounts").text_at("items.1.name") == "bea"
    expect admin().delete("/accounts/2/token").status() == 204
    expect bea.get("/suppliers").status() == 401
  })
}

test "a revoked admin can't get a new token from a request that they had already begun" {
  with_server(() => {
    ada = scenes.add_account("ada", :admin)
    held =
      scenes.interrupt(ada, "POST /accounts/2/token", () => admin().delete("/accounts/2/token"))
    expect held.status() == 401
  })
}

test "a token isn't taken for a revoked one while the database is down" {
  with_server(() => {
    bea = scenes.add_account("bea", :buyer)
    scenarios.set_peer("sql", :down)
    expect bea.get("/suppliers").status() == 503
    scenarios.set_peer("sql", :ok)
    expect scenarios.becomes_true(1m, () => bea.get("/suppliers").status() == 200)
  })
}

test "of two admins who revoke each other at once, one is left" {
  with_server(() => {
    (ada, bob) = (scenes.add_account("ada", :admin), scenes.add_account("bob", :admin))
    statuses =
      scenes.race(() => ada.delete("/accounts/3/token"), () => bob.delete("/accounts/2/token"))
    expect statuses is (204, 401) | (401, 204)
  })
}

test "an idempotency key belongs to the account, whichever token it has" {
  with_server(() => {
    tom = scenes.add_account("tom", :shop)
    first = tom.with_header("idempotency-key", "k").post("/trucks", `{"name":"T1"}`)
    renewed = scenes.with_token("tom", admin().post("/accounts/2/token", "").text_at("token"))
    again = renewed.with_header("idempotency-key", "k").post("/trucks", `{"name":"T1"}`)
    expect (again.status(), again.body) == (201, first.body)
  })
}

test "the first admin's token is the setting, so it can't be revoked or replaced here" {
  with_server(() => {
    refused = admin().call(each("DELETE", "POST"), "/accounts/1/token", "")
    expect refused.status() == 409 and refused.text_at("code") == "token_is_setting"
  })
}

type AccountId = Int where 1 <= it <= 3

data Token { holder: TestClient, account: AccountId, has_ended: Bool = false }
data TokenChange { account: AccountId, is_replaced: Bool }
type TokenChanges = List<TokenChange> where it.size <= 6

test "a token works until the server says that it has ended, and no longer" (
  changes: TokenChanges,
) {
  set_time_limit(2m)
  with_server(() => {
    var tokens: List<Token> = [
      Token { holder: admin(), account: 1 },
      Token { holder: scenes.add_account("ada", :admin), account: 2 },
      Token { holder: scenes.add_account("bea", :buyer), account: 3 },
    ]
    keeper = scenes.add_account("keeper", :admin)

    for change in changes {
      id = change.account
      reply =
        keeper.call(if change.is_replaced { "POST" } else { "DELETE" }, "/accounts/{id}/token", "")
      if reply.status() is 201 | 204 {
        for edit token in tokens {
          if token.account == id { token.has_ended = true }
        }
      }

      if reply.status() == 201 {
        tokens.push(Token { holder: scenes.with_token("new", reply.text_at("token")), account: id })
      }

      for token in tokens {
        expect token.holder.get("/suppliers").status() == if token.has_ended { 401 } else { 200 }
      }
    }
  })
}

test "a supplier's account names its supplier, and no other does" {
  with_server(() => {
    _ = scenes.add_supplier("Andes")
    expect admin().post("/accounts", `{"name":"a","role":"supplier"}`).status() == 400
    expect admin().post("/accounts", `{"name":"a","role":"shop","supplier_id":1}`).status() == 400
    expect admin().post("/accounts", `{"name":"a","role":"supplier","supplier_id":2}`).status()
      == 404
  })
}
