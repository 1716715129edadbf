// The companies that sell the mine its tires.
import error
import json { Json }
import sql { Row }
import server/db { Page, Tx }
import server/http { Created }
import server/row_ids { Id }
import server/verbs { Verbs }
import ./access { Admins, Caller, Everyone, Suppliers }
import ./database
import ./inputs { Name, NoFilter, Only, Paging }

pub fn add_routes(edit router: http.Router<access.Bearer>) {
  router.query("GET /suppliers", list_suppliers)
  router.change("POST /suppliers", add_supplier)
}

data NewSupplier is Json { name: Name }
pub data Supplier is Json, Row { id: Id<Suppliers>, name: Text }

pub fn find<G>(caller: Caller<G>, edit tx: Tx, id: Id<Suppliers>) -> Supplier {
  tx.find<Supplier>(access.suppliers(caller), id)
    else fail error.not_found("There's no such supplier.")
}

fn list_suppliers(
  caller: Caller<Everyone>,
  edit tx: Tx,
  _: Only<NoFilter>,
  paging: Paging,
) -> Page<Supplier> {
  tx.page<Supplier>(access.suppliers(caller), "id", paging.page())
}

fn add_supplier(admin: Caller<Admins>, edit tx: Tx, new: NewSupplier) -> Created<Supplier> {
  Created(
    database.insert_named<Supplier>(edit tx, """
      insert into {access.suppliers(admin)} (name) values ({new.name})
      on conflict do nothing returning *
      """)
      else fail error.conflict("A supplier already has that name.", code: "name_taken")
  )
}
