// The credit that the mine has with each supplier, and hasn't yet used on an order.
import error
import json { Json }
import sql { Row }
import server/db { Page, Tx }
import server/http
import server/row
import server/row_ids { Id }
import server/verbs { Verbs }
import ./access { Buyers, Caller, Everyone, Suppliers }
import ./inputs { NoFilter, Only, Paging }

pub fn add_routes(edit router: http.Router<access.Bearer>) {
  router.query("GET /balances", list_balances)
}

// `unused_cents` is negative if a settlement took back interim credit that had been spent.
data Balance { supplier_id: Id<Suppliers>, issued_cents: Int, used_cents: Int, unused_cents: Int }
Balance is Json
Balance is Row { keyed_by = ["supplier_id"] }

fn balances<G>(caller: Caller<G>) -> sql.Rows<Balance> {
  """
    select supplier.id as supplier_id, issued_cents, used_cents, issued_cents - used_cents as unused_cents
    from {access.suppliers(caller)},
      lateral (select coalesce(sum(cents), 0)::bigint as issued_cents from {access.credits(caller)}
        where credit.supplier_id = supplier.id) issued,
      lateral (select coalesce(sum(credit_used_cents), 0)::bigint as used_cents from {access.orders(caller)}
        where purchase_order.supplier_id = supplier.id) used
    """
}

// An order that uses no credit is allowed, whatever the balance.
pub fn check_can_spend(buyer: Caller<Buyers>, edit tx: Tx, supplier_id: Id<Suppliers>, cents: Int) {
  if cents == 0 { return }
  balance = row.required(tx.find<Balance>(balances(buyer), supplier_id))
  if cents > balance.unused_cents {
    fail error.conflict("The unused credit is {balance.unused_cents} cents.", code: "over_balance")
  }
}

fn list_balances(
  caller: Caller<Everyone>,
  edit tx: Tx,
  _: Only<NoFilter>,
  paging: Paging,
) -> Page<Balance> {
  tx.page<Balance>(balances(caller), "supplier_id", paging.page())
}
