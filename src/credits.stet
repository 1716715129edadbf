// A supplier credits the mine for a line's shortfall: in part while it's open, and the rest when it
// settles.
import error
import json { Json }
import sql { Row }
import server/db { Page, Tx }
import server/http { Created }
import server/row_ids { Id }
import server/verbs { Verbs }
import ./access { Caller, Credits, Everyone, Lines, Parties, SupplierStaff, Suppliers }
import ./database
import ./inputs { Name, NoBody, Only, Paging }
import ./orders
import ./settlement { Settlement, max_cents }
import ./standings

pub fn add_routes(edit router: http.Router<access.Bearer>) {
  router.change("POST /lines/:id/credits", issue_interim)
  router.change("POST /lines/:id/settlement", settle)
  router.query("GET /credits", list_credits)
}

type Kind = interim | final
Kind is Json
Kind is Row

data Credit is Json, Row {
  id: Id<Credits>,
  line_id: Id<Lines>,
  supplier_id: Id<Suppliers>,
  kind: Kind,
  cents: Int,
  reference: Text?,
  issued_by: Int,
  issued_at: Moment,
}

type Amount = Int where 1 <= it <= max_cents

// The reference is the number of the supplier's credit note, so that one note is entered once.
data NewCredit is Json { cents: Amount, reference: Name }

fn issue_interim(
  supplier: Caller<SupplierStaff>,
  edit tx: Tx,
  id: Id<Lines>,
  new: NewCredit,
) -> Created<Credit> {
  line = orders.find_line(supplier, edit tx, id)
  line.check_open()
  lives = standings.lives(supplier, edit tx, line)
  interim_cents = standings.interim_cents(supplier, edit tx, line)
  settlement.check_interim(line.terms, lives, interim_cents, new.cents) catch e {
    fail error.conflict(
      "The provisional shortfall allows {e.room_cents} more cents.",
      code: "over_shortfall",
    )
  }

  Created(
    database.insert_named<Credit>(edit tx, """
      insert into {access.credits(supplier)} (line_id, supplier_id, kind, cents, reference, issued_by)
      values ({id}, {line.supplier_id}, 'interim', {new.cents}, {new.reference}, {supplier.account_id})
      on conflict do nothing returning *
      """)
      else fail error.conflict("A credit already has that reference.", code: "reference_taken")
  )
}

data Settled is Json { line_id: Id<Lines>, credit_cents: Int, interim_cents: Int, final_cents: Int }

// Nothing is left to choose by now, so either party may settle, and neither can hold out.
fn settle(party: Caller<Parties>, edit tx: Tx, id: Id<Lines>, _: NoBody) -> Created<Settled> {
  line = orders.find_line(party, edit tx, id)
  line.check_open()
  lives = standings.lives(party, edit tx, line)
  interim_cents = standings.interim_cents(party, edit tx, line)
  Settlement { credit_cents, final_cents } = settlement.settle(
    line.terms, lives, interim_cents,
  ) catch e {
    fail explain(e)
  }

  tx.execute("""
    insert into {access.credits(party)} (line_id, supplier_id, kind, cents, issued_by)
    values ({id}, {line.supplier_id}, 'final', {final_cents}, {party.account_id})
    """)
  tx.must_change("""
    update {access.lines(party)} set settled_at = now(), settled_credit_cents = {credit_cents}
    where id = {id}
    """)
  Created(Settled { line_id: id, credit_cents, interim_cents, final_cents })
}

fn explain(unready: settlement.Unready) -> error.Error {
  match unready {
    :undelivered => error.conflict("A tire hasn't been delivered.", code: "tires_undelivered")
    :unretired => error.conflict("A tire isn't retired.", code: "tires_unretired")
    :undecided => error.conflict("A failure's cause isn't decided.", code: "causes_undecided")
  }
}

data Filter is http.Query { line_id: Id<Lines>?, supplier_id: Id<Suppliers>? }

fn list_credits(
  caller: Caller<Everyone>,
  edit tx: Tx,
  _: Only<Filter>,
  filter: Filter,
  paging: Paging,
) -> Page<Credit> {
  var rows = access.credits(caller)
  if filter.line_id is some(id) { rows = rows.where("line_id = {id}") }
  if filter.supplier_id is some(id) { rows = rows.where("supplier_id = {id}") }
  tx.page<Credit>(rows, "id", paging.page())
}
