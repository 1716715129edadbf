// An admin adds accounts, and hands out and revokes their tokens.
import error
import json { Json }
import sql { Row }
import server/auth
import server/db { Page, Tx }
import server/http { Created }
import server/row
import server/row_ids { Id }
import server/verbs { Verbs }
import ./access { Accounts, Admins, Caller, Role, Suppliers }
import ./inputs { Name, NoBody, NoFilter, Only, Paging }
import ./suppliers

pub fn add_routes(edit router: http.Router<access.Bearer>) {
  router.query("GET /accounts", list_accounts)
  router.change("POST /accounts", add_account)

  // A token is never stored, so a retry can't be sent the same one. It gets a new one.
  router.change("POST /accounts/:id/token", replace_token, key: :ignored)
  router.change("DELETE /accounts/:id/token", revoke_token)
}

data NewAccount is Json { name: Name, role: Role, supplier_id: Id<Suppliers>? }
data Account is Json, Row { id: Id<Accounts>, name: Text, role: Role, supplier_id: Id<Suppliers>? }

fn list_accounts(
  admin: Caller<Admins>,
  edit tx: Tx,
  _: Only<NoFilter>,
  paging: Paging,
) -> Page<Account> {
  tx.page<Account>(access.accounts(admin), "id", paging.page())
}

fn add_account(admin: Caller<Admins>, edit tx: Tx, new: NewAccount) -> Created<Account> {
  error.check(
    (new.role == :supplier) == (new.supplier_id is not none),
    "A supplier's account needs a supplier_id, and no other may have one.",
  )
  if new.supplier_id is some(id) { _ = suppliers.find(admin, edit tx, id) }

  Created(row.required(tx.execute_one<Account>("""
    insert into {access.accounts(admin)} (name, role, supplier_id)
    values ({new.name}, {new.role}, {new.supplier_id}) returning *
    """)))
}

// The account's last token stops working.
fn set_token(admin: Caller<Admins>, edit tx: Tx, id: Id<Accounts>, hash: [u8; 32]?) {
  if id.value == access.first_admin_id {
    fail error.conflict("To change that token, set ADMIN_TOKEN.", code: "token_is_setting")
  }

  tx.must_change("update {access.accounts(admin)} set token_hash = {hash} where id = {id}")
}

fn replace_token(admin: Caller<Admins>, edit tx: Tx, id: Id<Accounts>, _: NoBody) -> http.Response {
  token = auth.new_token()
  set_token(admin, edit tx, id, token.hash)
  http.json_with_token(201, "token", token)
}

fn revoke_token(admin: Caller<Admins>, edit tx: Tx, id: Id<Accounts>, _: NoBody) {
  set_token(admin, edit tx, id, none)
}
