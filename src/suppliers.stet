// The companies that sell the mine its tires.
import error
import json { Json }
import sql { Row }
import server/db { Tx }
import server/http { Created, Staff }
import server/row_ids { Id }
import server/verbs { Verbs }
import ./access { Suppliers }
import ./words { Name }

pub fn add_routes(edit router: http.Router<Text>) { router.change("POST /suppliers", add_supplier) }

data NewSupplier is Json { name: Name }
data Supplier is Json, Row { id: Id<Suppliers>, name: Text }

fn add_supplier(admin: Staff<Text>, edit tx: Tx, new: NewSupplier) -> Created<Supplier> {
  Created(
    tx.execute_one<Supplier>("""
      insert into {access.suppliers(admin)} (name) values ({new.name})
      on conflict do nothing returning *
      """)
      else fail error.conflict("A supplier already has that name.", code: "name_taken")
  )
}
