// A buyer places an order with a supplier. Each of its lines has a guarantee of its own.
import error
import format { Flat }
import json { Json }
import sql { Row }
import server/db { Page, Tx }
import server/http { Created }
import server/row
import server/row_ids { Id }
import server/verbs { Verbs }
import ./access { Buyers, Caller, Everyone, Lines, Orders, Suppliers }
import ./balances
import ./database
import ./deliveries
import ./depths
import ./guarantee { GuaranteedHours, Price, Quantity, Terms, max_quantity }
import ./inputs { Name, Only, Paging }
import ./suppliers
import ./tread { Depth, Tread }

pub fn add_routes(edit router: http.Router<access.Bearer>) {
  router.change("POST /orders", place_order)
  router.query("GET /orders", list_orders)
  router.query("GET /orders/:id", show_order)
  router.change("PUT /lines/:id/quantity", lower_quantity)
  router.change("PUT /lines/:id/tread", set_depths)
}

// As a narrower Quantity, its refusal would give that type's range.
type OrderedQuantity = Int where 1 <= it <= max_quantity

data NewLine is Json {
  description: Name,
  quantity: OrderedQuantity,
  unit_price_cents: Price,
  guaranteed_hours: GuaranteedHours,
}

type NewLines = List<NewLine> where 1 <= it.size <= 50

type CreditUsed = Int where it >= 0

data NewOrder is Json {
  supplier_id: Id<Suppliers>,
  reference: Name,
  lines: NewLines,
  credit_used_cents: CreditUsed = 0,
}

pub data Line is Json, Row {
  id: Id<Lines>,
  order_id: Id<Orders>,
  supplier_id: Id<Suppliers>,
  description: Text,
  terms: Terms,
  // The tread of a new tire and of a worn-out one. A line has both or neither.
  new_mm: Depth?,
  worn_mm: Depth?,
  settled_at: Moment?,
  settled_credit_cents: Int?,
}

pub fn Line.check_open(self) {
  if @settled_at is not none {
    fail error.conflict("The line is settled.", code: "line_settled")
  }
}

pub fn Line.check_depth(self, tread_mm: Depth) {
  new_mm = @new_mm else fail error.conflict("The line has no depths.", code: "no_depths")
  if tread_mm > new_mm {
    fail error.conflict("A new tire on this line has {new_mm} mm.", code: "above_new")
  }
}

// For a depth that's on record, and so has passed `check_depth`.
pub fn Line.tread(self, tread_mm: Depth) -> Tread {
  (some(new_mm), some(worn_mm)) = (@new_mm, @worn_mm) else panic("a measured line has depths")
  Tread { new_mm, worn_mm, tread_mm }
}

data Order is Json, Row {
  id: Id<Orders>,
  supplier_id: Id<Suppliers>,
  reference: Text,
  placed_at: Moment,
  total_cents: Int,
  credit_used_cents: Int,
  payable_cents: Int,
  // An order is open until all of its lines are settled.
  is_open: Bool,
}

data OrderWithLines is Json { order: Flat<Order>, lines: List<Line> }

pub fn find_line<G>(caller: Caller<G>, edit tx: Tx, id: Id<Lines>) -> Line {
  tx.find<Line>(access.lines(caller), id) else fail error.not_found("There's no such line.")
}

fn with_totals<G>(caller: Caller<G>) -> sql.Rows<Order> {
  """
    select id, supplier_id, reference, placed_at, total_cents, credit_used_cents,
      total_cents - credit_used_cents as payable_cents,
      exists (select 1 from {access.lines(caller)}
        where line.order_id = purchase_order.id and settled_at is null) as is_open
    from {access.orders(caller)},
      lateral (select coalesce(sum(quantity * unit_price_cents), 0)::bigint as total_cents
        from {access.lines(caller)} where line.order_id = purchase_order.id) total
    """
}

fn with_lines<G>(caller: Caller<G>, edit tx: Tx, id: Id<Orders>) -> OrderWithLines {
  order = error.found(tx.find<Order>(with_totals(caller), id))
  lines = tx.all<Line>("select * from {access.lines(caller)} where order_id = {id} order by id")
  OrderWithLines { order: Flat(order), lines }
}

fn place_order(buyer: Caller<Buyers>, edit tx: Tx, new: NewOrder) -> Created<OrderWithLines> {
  if new.credit_used_cents > new.lines.sum(line => line.quantity * line.unit_price_cents) {
    fail error.with_field(error.bad_request("is more than the order's total"), "credit_used_cents")
  }

  supplier = suppliers.find(buyer, edit tx, new.supplier_id)
  balances.check_can_spend(buyer, edit tx, supplier.id, new.credit_used_cents)
  id = database.insert_named<Id<Orders>>(edit tx, """
    insert into {access.orders(buyer)} (supplier_id, reference, credit_used_cents, placed_by)
    values ({supplier.id}, {new.reference}, {new.credit_used_cents}, {buyer.account_id})
    on conflict do nothing returning id
    """)
    else fail error.conflict("An order already has that reference.", code: "reference_taken")

  for line in new.lines {
    tx.execute("""
      insert into {access.lines(buyer)}
        (order_id, supplier_id, description, quantity, unit_price_cents, guaranteed_hours)
      values ({id}, {supplier.id}, {line.description}, {line.quantity}, {line.unit_price_cents},
        {line.guaranteed_hours})
      """)
  }

  Created(with_lines(buyer, edit tx, id))
}

data Filter is http.Query { supplier_id: Id<Suppliers>?, is_open: Bool? }

fn list_orders(
  caller: Caller<Everyone>,
  edit tx: Tx,
  _: Only<Filter>,
  filter: Filter,
  paging: Paging,
) -> Page<Order> {
  var rows = with_totals(caller)
  if filter.supplier_id is some(id) { rows = rows.where("supplier_id = {id}") }
  if filter.is_open is some(wanted) { rows = rows.where("is_open = {wanted}") }
  tx.page<Order>(rows, "id", paging.page())
}

fn show_order(caller: Caller<Everyone>, edit tx: Tx, id: Id<Orders>) -> OrderWithLines {
  with_lines(caller, edit tx, id)
}

data NewQuantity is Json { quantity: Quantity }

// Without this, a tire that never arrives would keep its line open forever.
fn lower_quantity(
  buyer: Caller<Buyers>,
  edit tx: Tx,
  id: Id<Lines>,
  new: NewQuantity,
) -> OrderWithLines {
  line = find_line(buyer, edit tx, id)
  line.check_open()
  delivered = deliveries.count_delivered(buyer, edit tx, id)
  if not (delivered <= new.quantity <= line.terms.quantity) {
    fail error.conflict(
      "The quantity must be from the {delivered} delivered to the {line.terms.quantity} ordered.",
      code: "bad_quantity",
    )
  }

  tx.must_change("update {access.lines(buyer)} set quantity = {new.quantity} where id = {id}")

  // Credit that the order no longer needs goes back to the balance.
  order = row.required(tx.find<Order>(with_totals(buyer), line.order_id))
  if order.credit_used_cents > order.total_cents {
    tx.must_change("""
      update {access.orders(buyer)} set credit_used_cents = {order.total_cents} where id = {order.id}
      """)
  }

  with_lines(buyer, edit tx, order.id)
}

data NewDepths is Json { new_mm: Depth, worn_mm: Depth }

fn set_depths(buyer: Caller<Buyers>, edit tx: Tx, id: Id<Lines>, new: NewDepths) -> Line {
  if new.worn_mm >= new.new_mm {
    fail error.with_field(error.bad_request("must be less than new_mm"), "worn_mm")
  }

  find_line(buyer, edit tx, id).check_open()
  if depths.is_any_measured(buyer, edit tx, id) {
    fail error.conflict("A tire on the line has a depth on record.", code: "line_measured")
  }

  tx.must_change("""
    update {access.lines(buyer)} set new_mm = {new.new_mm}, worn_mm = {new.worn_mm} where id = {id}
    """)
  find_line(buyer, edit tx, id)
}
