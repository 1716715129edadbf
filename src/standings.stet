// Where each order line stands: its tires, its hours so far, what its shortfall is worth, and what
// that's forecast to be.
import format { Flat }
import json { Json }
import sql { Row }
import server/db { Page, Tx }
import server/http
import server/row
import server/row_ids { Id }
import server/verbs { Verbs }
import ./access { Caller, Everyone, Lines, Orders, Suppliers, Tires }
import ./forecast { Forecast, Prospect }
import ./guarantee { Cause, Hours, Life, Totals }
import ./inputs { Only, Paging }
import ./inspections
import ./orders { Line }
import ./settlement { Cents }
import ./tires
import ./tread { Depth }

pub fn add_routes(edit router: http.Router<access.Bearer>) {
  router.query("GET /lines", list_lines)
  router.query("GET /lines/:id", show_line)
}

// Each tire that was ordered is in exactly one of these.
data TireCounts is Json {
  undelivered: Int,
  in_stock: Int,
  running: Int,
  undecided: Int,
  counted: Int,
  excluded: Int,
}

pub data Standing is Json {
  line: Flat<Line>,
  tires: TireCounts,
  totals: Totals,
  interim_cents: Int,
  forecast: Forecast,
}

data Delivered is Row {
  id: Id<Tires>,
  status: tires.Status,
  hours: Hours,
  cause: Cause?,
  failure_tread_mm: Depth?,
  is_decided: Bool,
}

fn Delivered.life(self, line: Line) -> Life {
  tread = @failure_tread_mm.map(depth => line.tread(depth))
  Life { hours: @hours, cause: @cause, is_decided: @is_decided, tread }
}

fn delivered<G>(caller: Caller<G>, edit tx: Tx, line: Line) -> List<Delivered> {
  tx.all<Delivered>("""
    select id, status, hours, cause, failure_tread_mm, is_decided
    from {tires.with_lives(caller)} lives where line_id = {line.id}
    """)
}

pub fn lives<G>(caller: Caller<G>, edit tx: Tx, line: Line) -> List<Life> {
  delivered(caller, edit tx, line).map(tire => tire.life(line))
}

pub fn interim_cents<G>(caller: Caller<G>, edit tx: Tx, line: Line) -> Cents {
  row.required(tx.one<Cents>("""
    select coalesce(sum(cents), 0)::bigint from {access.credits(caller)}
    where line_id = {line.id} and kind = 'interim'
    """))
}

fn count_tires(quantity: Int, found: [Delivered]) -> TireCounts {
  TireCounts {
    undelivered: quantity - found.size,
    in_stock: found.count(tire => tire.status == :in_stock),
    running: found.count(tire => tire.status == :running),
    undecided: found.count(tire => tire.status == :retired and not tire.is_decided),
    counted: found.count(tire => tire.is_decided and tire.cause != :accident),
    excluded: found.count(tire => tire.is_decided and tire.cause == :accident),
  }
}

fn prospects<G>(caller: Caller<G>, edit tx: Tx, line: Line, found: [Delivered]) -> List<Prospect> {
  // A line with no depths has no inspections to look for.
  wearing = found.filter(tire => line.new_mm is not none and tire.status != :retired)
  inspected = inspections.latest(caller, edit tx, wearing.map(tire => tire.id))
  found.map(tire => Prospect { life: tire.life(line), latest: inspected.get(tire.id) })
}

pub fn of<G>(caller: Caller<G>, edit tx: Tx, line: Line) -> Standing {
  found = delivered(caller, edit tx, line)
  interim = interim_cents(caller, edit tx, line)
  Standing {
    line: Flat(line),
    tires: count_tires(line.terms.quantity, found),
    totals: guarantee.totals(line.terms, found.map(tire => tire.life(line))),
    interim_cents: interim,
    forecast: forecast.of_line(line.terms, prospects(caller, edit tx, line, found), interim),
  }
}

fn show_line(caller: Caller<Everyone>, edit tx: Tx, id: Id<Lines>) -> Standing {
  line = orders.find_line(caller, edit tx, id)
  of(caller, edit tx, line)
}

data Filter is http.Query { order_id: Id<Orders>?, supplier_id: Id<Suppliers>?, is_open: Bool? }

fn list_lines(
  caller: Caller<Everyone>,
  edit tx: Tx,
  _: Only<Filter>,
  filter: Filter,
  paging: Paging,
) -> Page<Standing> {
  var rows = access.lines(caller)
  if filter.order_id is some(id) { rows = rows.where("order_id = {id}") }
  if filter.supplier_id is some(id) { rows = rows.where("supplier_id = {id}") }
  if filter.is_open is some(wanted) { rows = rows.where("(settled_at is null) = {wanted}") }
  page = tx.page<Line>(rows, "id", paging.page())
  Page { items: page.items.map(line => of(caller, edit tx, line)), next: page.next }
}
