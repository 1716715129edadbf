// Plays random histories against the server and a plain model, which is written from README.md and
// NOTES.md. short_histories.tests has a smaller model, whose failures are easier to read.
//
// The hours that each truck worked are drawn first. The shop then records that past in any order,
// and takes records back. The model never subtracts meters: it goes through the hours one at a
// time, and gives a tire each one in which it was on a truck that worked. A correction shows that
// the past was different, so the model takes up one that fits the new meters.
import json { Json }
import keys
import random { Rng }
import server/scenarios { Reply, TestClient }
import ./guarantee { Cause, Terms }
import ./scenes { Mine, OrderLine, add_mine, hour, with_server }

with scenarios
with Keys, keys.KeyChecks = scenes.test_keys()

// ## The model
// Rows are keyed by the server's ids, and times are hours from 0 to `last_hour`.

const last_hour = 24
const all_hours: List<Int> = List.filled_by(last_hour, at => at)

data Order { supplier: Int, credit_used: Int }
data Depths { new_mm: Int, worn_mm: Int }

data Line {
  order: Int,
  supplier: Int,
  terms: Terms,
  depths: Depths? = none,
  interim: Int = 0,
  settled_for: Int? = none,
}

data Tire { line: Int, serial: Text, delivered_at: Int }
data Reading { truck: Int, at: Int }
data Fitting { tire: Int, truck: Int, position: Int, start: Int, end: Int? }
data Inspection { tire: Int, at: Int, mm: Int }

data Failure {
  tire: Int,
  cause: Cause,
  reported_mm: Int?,
  disputed_mm: Int? = none,
  ruled_mm: Int? = none,
  is_disputed: Bool = false,
  disputed_hours: Int? = none,
  is_decided: Bool = false,
}

data Model {
  // The people who act for suppliers 1 and 2.
  mines: List<Mine>,
  // Whether trucks 1 and 2 worked in each hour.
  worked: List<List<Bool>>,
  first_meters: List<Int> = [100, 200],
  orders: Map<Int, Order> = Map(),
  lines: Map<Int, Line> = Map(),
  tires: Map<Int, Tire> = Map(),
  readings: Map<Int, Reading> = Map(),
  fittings: Map<Int, Fitting> = Map(),
  inspections: Map<Int, Inspection> = Map(),
  failures: Map<Int, Failure> = Map(),
  amendments: List<ShownAmendment> = [],
  // Each action so far, with the status that it got.
  outcomes: List<(Action, Int)> = [],
}

fn Model.meter(self, truck: Int, at: Int) -> Int {
  @first_meters[truck - 1] + @worked[truck - 1][..at].count(is_working => is_working)
}

// The times at which the truck's meter is on record.
fn Model.read_at(self, truck: Int) -> List<Int> {
  var times =
    @readings.values().filter(reading => reading.truck == truck).map(reading => reading.at)
  for _, fitting in @fittings {
    if fitting.truck == truck {
      times.extend([fitting.start, fitting.end else fitting.start])
    }
  }

  times
}

fn Fitting.covers(self, at: Int) -> Bool { @start <= at < (@end else last_hour) }

fn Fitting.overlaps(self, other: Fitting) -> Bool {
  all_hours.any(at => @covers(at) and other.covers(at))
}

fn Model.fittings_of(self, tire: Int) -> List<Fitting> {
  @fittings.values().filter(fitting => fitting.tire == tire)
}

// An hour isn't known to have been worked until the meter is read after it.
fn Model.earns(self, fitting: Fitting, at: Int, by: Int = last_hour) -> Bool {
  fitting.covers(at)
    and @worked[fitting.truck - 1][at]
    and @read_at(fitting.truck).any(later => at < later <= by)
}

fn Model.hours(self, tire: Int, by: Int = last_hour) -> Int {
  fittings = @fittings_of(tire)
  all_hours.count(at => fittings.any(fitting => @earns(fitting, at, by)))
}

fn Model.failure_of(self, tire: Int) -> Failure? {
  @failures.values().first_where(failure => failure.tire == tire)
}

fn Model.status(self, tire: Int) -> Text {
  if @failure_of(tire) is not none { return "retired" }
  if @fittings_of(tire).any(fitting => fitting.end is none) { "running" } else { "in_stock" }
}

fn Model.tires_of(self, line: Int) -> List<Int> {
  @tires.keys().filter(tire => @tires[tire].line == line)
}

fn Model.supplier_of(self, tire: Int) -> Int { @lines[@tires[tire].line].supplier }

fn Model.counted(self, line: Int) -> List<Int> {
  @tires_of(line).filter(tire => @failure_of(tire)?.cause != :accident)
}

fn Model.is_decided(self, tire: Int) -> Bool { @failure_of(tire)?.is_decided else false }

fn Model.inspections_of(self, tire: Int) -> List<Inspection> {
  @inspections.values().filter(inspection => inspection.tire == tire)
}

fn Model.latest(self, tire: Int) -> Inspection? {
  @inspections_of(tire).max_by(inspection => inspection.at)
}

fn Failure.depth(self) -> Int? { @ruled_mm else @reported_mm }

fn Model.depth(self, tire: Int) -> Int? { @failure_of(tire)?.depth() else @latest(tire)?.mm }

fn Model.depths_for(self, tire: Int) -> Depths? { @lines[@tires[tire].line].depths }

// It's the number of whole guaranteed hours that the tread which was left would have covered.
fn Model.waived(self, tire: Int) -> Int {
  failure = @failure_of(tire) else return 0
  (some(mm), some(depths), :wear) =
    (failure.depth(), @depths_for(tire), failure.cause) else return 0
  guaranteed = @lines[@tires[tire].line].terms.guaranteed_hours
  List.filled_by(guaranteed, i => i + 1).count(hours => {
    hours * (depths.new_mm - depths.worn_mm) <= guaranteed * (mm - depths.worn_mm)
  })
}

fn Model.forecast(self, tire: Int) -> Int? {
  (latest, depths) = (try @latest(tire), try @depths_for(tire))
  (then, usable) = (@hours(tire, by: latest.at), depths.new_mm - depths.worn_mm)
  is_telling = then > 0 and depths.new_mm - latest.mm >= usable.ceil_div(10)
  if @failure_of(tire) is not none or not is_telling { return none }
  max(then * usable / (depths.new_mm - latest.mm), @hours(tire))
}

fn Model.shortfall(self, line: Int, is_forecast: Bool) -> Int {
  guaranteed = @lines[line].terms.guaranteed_hours
  missing = @counted(line).sum(tire => {
    if is_forecast and @forecast(tire) is some(life) { return guaranteed - life }
    short = guaranteed - @hours(tire)
    if @failure_of(tire) is none { min(short, 0) } else { short - @waived(tire) }
  })

  max(missing, 0)
}

fn Model.due(self, line: Int, is_forecast: Bool = false) -> Int {
  Terms { unit_price_cents, guaranteed_hours, .. } = @lines[line].terms
  (@shortfall(line, is_forecast) * unit_price_cents + guaranteed_hours / 2) / guaranteed_hours
}

fn cost(lines: [Terms]) -> Int { lines.sum(terms => terms.quantity * terms.unit_price_cents) }

fn Model.lines_of(self, order: Int) -> List<Line> {
  @lines.values().filter(line => line.order == order)
}

fn Model.unused(self, supplier: Int) -> Int {
  lines = @lines.values().filter(line => line.supplier == supplier)
  orders = @orders.values().filter(order => order.supplier == supplier)
  lines.sum(line => line.settled_for else line.interim) - orders.sum(order => order.credit_used)
}

// ## Actions
// Each takes a step in the server and in the model, and expects the server's exact status.

table Action        | weight: F64 | accepted: Int {
  order             | 2.0         | 201
  deliver           | 5.0         | 201
  delete_tire       | 1.5         | 204
  move              | 4.0         | 200
  read              | 2.0         | 201
  misread           | 1.5         | 201
  delete_reading    | 1.5         | 204
  fit               | 10.0        | 201
  remove            | 4.0         | 200
  delete_fitting    | 2.0         | 204
  add_fitting       | 3.0         | 201
  void              | 1.5         | 204
  replace           | 2.5         | 204
  correct           | 4.0         | 200
  set_depths        | 2.0         | 200
  inspect           | 7.0         | 201
  delete_inspection | 1.5         | 204
  report            | 4.0         | 201
  withdraw          | 1.5         | 204
  agree             | 1.5         | 200
  dispute           | 2.0         | 200
  rule              | 1.5         | 200
  lower             | 1.5         | 200
  credit            | 3.0         | 201
  settle            | 2.0         | 201
}

fn Model.accepts(edit self, action: Action, reply: Reply, is_allowed: Bool) -> Bool {
  status = if is_allowed { action.accepted } else { 409 }
  expect (action, reply.status()) == (action, status)
  @outcomes.push((action, status))
  is_allowed
}

// One supplier finds nothing at another's id.
fn Model.hides(edit self, action: Action, reply: Reply, by: Int, owner: Int) -> Bool {
  if by == owner { return false }
  expect (action, reply.status()) == (action, 404)
  @outcomes.push((action, 404))
  true
}

fn Model.order(edit self, supplier: Int, lines: [Terms], credit_used: Int = 0) {
  sent = lines.map(terms => OrderLine.of(terms))
  reply = @mines[supplier - 1].place_order("PO-{@outcomes.size}", sent, credit_used)
  if not @accepts(:order, reply, credit_used <= max(@unused(supplier), 0)) { return }
  order = reply.int_at("id")
  @orders[order] = Order { supplier, credit_used }
  for i, terms in lines {
    @lines[reply.int_at("lines.{i}.id")] = Line { order, supplier, terms }
  }
}

fn Model.deliver(edit self, line: Int, at: Int) {
  serial = "S{@outcomes.size}"
  reply = @mines[0].deliver(line, [serial], hour(at))
  if @accepts(:deliver, reply, @tires_of(line).size < @lines[line].terms.quantity) {
    @tires[reply.int_at("tires.0.id")] = Tire { line, serial, delivered_at: at }
  }
}

fn Model.delete_tire(edit self, tire: Int) {
  is_unused =
    @fittings_of(tire).is_empty() and @inspections_of(tire).is_empty() and @failure_of(tire) is none
  if @accepts(:delete_tire, @mines[0].shop.delete("/tires/{tire}"), is_unused) {
    _ = @tires.swap_remove(tire)
  }
}

fn Model.every_depth(self, tire: Int) -> List<Int> {
  inspected = @inspections_of(tire).map(inspection => inspection.mm)
  failure = @failure_of(tire) else return inspected
  inspected + [failure.reported_mm, failure.disputed_mm, failure.ruled_mm].filter_map(mm => mm)
}

fn Model.could_take(self, id: Int, tire: Int) -> Bool {
  line = @lines[id]
  id != @tires[tire].line
    and line.supplier == @supplier_of(tire)
    and @tires_of(id).size < line.terms.quantity
    and @every_depth(tire).all(mm => line.depths is some(depths) and mm <= depths.new_mm)
}

fn Model.move(edit self, tire: Int, line: Int, is_by_arbiter: Bool) {
  reply =
    scenes.move_tire(if is_by_arbiter { @mines[0].arbiter } else { @mines[0].shop }, tire, line)
  may_leave = not @is_settled(tire) and (is_by_arbiter or @failure_of(tire) is none)
  if not @accepts(:move, reply, may_leave and @could_take(line, tire)) { return }

  from_line_id = @tires[tire].line
  @tires[tire].line = line
  @record("moved", tire, none, none, from_line_id)
  expect json.decode<ShownTire>(reply.body) == @shown_tire(tire)
}

fn Model.read(edit self, truck: Int, at: Int) {
  reply = @mines[0].read_meter(truck, hour(at), @meter(truck, at))
  if @accepts(:read, reply, true) { @readings[reply.int_at("id")] = Reading { truck, at } }
}

// A wrong meter is only refused if it can't be true. Otherwise the shop deletes it.
fn Model.misread(edit self, truck: Int, at: Int, error: Int) {
  meter = @meter(truck, at) + error
  could_be_true = @read_at(truck).all(other => {
    gain = if other <= at { meter - @meter(truck, other) } else { @meter(truck, other) - meter }
    0 <= gain <= (at - other).abs()
  })

  reply = @mines[0].read_meter(truck, hour(at), meter)
  if @accepts(:misread, reply, could_be_true) {
    expect @mines[0].shop.delete("/readings/{reply.int_at("id")}").status() == 204
  }
}

fn Model.delete_reading(edit self, reading: Int) {
  if @accepts(:delete_reading, @mines[0].shop.delete("/readings/{reading}"), true) {
    _ = @readings.swap_remove(reading)
  }
}

fn Model.has_room_for(self, new: Fitting) -> Bool {
  Fitting { tire, truck, position, start, .. } = new
  is_free = not @fittings.values().any(other => {
    other.overlaps(new)
      and (other.tire == tire or (other.truck, other.position) == (truck, position))
  })

  is_free and @tires[tire].delivered_at <= start and new.covers(start)
}

fn Model.fit(edit self, new: Fitting) {
  Fitting { tire, truck, position, start, end } = new
  removal = end.map(at => (hour(at), @meter(truck, at)))
  reply = @mines[0].fit(tire, truck, position, hour(start), @meter(truck, start), removal)
  if @accepts(:fit, reply, @has_room_for(new) and @failure_of(tire) is none) {
    @fittings[reply.int_at("id")] = new
  }
}

fn Model.remove(edit self, id: Int, at: Int) {
  Fitting { truck, start, end, .. } = @fittings[id]
  reply = @mines[0].remove(id, hour(at), @meter(truck, at))
  if @accepts(:remove, reply, end is none and at > start) { @fittings[id].end = at }
}

fn Model.record(
  edit self,
  kind: Text,
  tire_id: Int,
  before: ShownFitting?,
  after: ShownFitting?,
  from_line_id: Int? = none,
) {
  Tire { line: line_id, serial, .. } = @tires[tire_id]
  @amendments.push(ShownAmendment { kind, tire_id, line_id, from_line_id, serial, before, after })
}

fn Model.delete_fitting(edit self, id: Int) {
  (reply, tire) = (@mines[0].shop.delete("/fittings/{id}"), @fittings[id].tire)
  if @accepts(:delete_fitting, reply, @failure_of(tire) is none) {
    @record("deleted", tire, @shown_fitting(id), none)
    _ = @fittings.swap_remove(id)
  }
}

fn Model.is_settled(self, tire: Int) -> Bool { @lines[@tires[tire].line].settled_for is not none }

fn Model.add_fitting(edit self, new: Fitting) {
  Fitting { tire, truck, position, start, end } = new
  removal = end.map(at => (hour(at), @meter(truck, at)))
  reply = @mines[0].add_fitting(tire, truck, position, hour(start), @meter(truck, start), removal)
  if @accepts(:add_fitting, reply, @has_room_for(new) and not @is_settled(tire)) {
    @fittings[reply.int_at("id")] = new
    @record("added", tire, none, @shown_fitting(reply.int_at("id")))
  }
}

fn Model.void(edit self, id: Int) {
  (reply, tire) = (@mines[0].void(id), @fittings[id].tire)
  if @accepts(:void, reply, not @is_settled(tire)) {
    @record("voided", tire, @shown_fitting(id), none)
    _ = @fittings.swap_remove(id)
  }
}

fn Model.replace(edit self, id: Int, new: Fitting) {
  Fitting { tire, truck, position, start, end } = new
  removal = end.map(at => (hour(at), @meter(truck, at)))
  reply = @mines[0].replace(id, truck, position, hour(start), @meter(truck, start), removal)
  (voided, before) = (@fittings[id], @shown_fitting(id))
  _ = @fittings.swap_remove(id)
  if not @accepts(:replace, reply, @has_room_for(new) and not @is_settled(tire)) {
    @fittings[id] = voided
    return
  }

  newest = listed<ShownFitting>(@mines[0].arbiter, "/fittings").last() else panic("one was added")
  @fittings[newest.id] = new
  @record("voided", tire, before, none)
  @record("added", tire, none, @shown_fitting(newest.id))
}

// `meters` has each time at which the truck's meter is on record, in order.
fn Model.rewrite_past(edit self, truck: Int, meters: [(Int, Int)]) {
  for i in 1..meters.size {
    ((start, low), (end, high)) = (meters[i - 1], meters[i])
    for at in start..end { @worked[truck - 1][at] = at - start < high - low }
  }

  (first_at, first_meter) = meters[0]
  drift = first_meter - @meter(truck, first_at)
  @first_meters[truck - 1] += drift
}

// The arbiter says that the meter at each of these times was out by its error, which may be 0.
fn Model.correct(edit self, truck: Int, errors: Map<Int, Int>) {
  reply = @mines[0].correct(truck, errors.map((at, error) => (hour(at), @meter(truck, at) + error)))
  times = Set.of(@read_at(truck)).keys().sorted()
  meters = times.map(at => (at, @meter(truck, at) + (errors.get(at) else 0)))
  could_be_true = meters.all(((start, low)) => {
    meters.all(((end, high)) => end < start or 0 <= high - low <= end - start)
  })

  moved = errors.keys().filter(at => errors[at] != 0)
  changed = @fittings.keys().sorted().filter(id => {
    fitting = @fittings[id]
    fitting.truck == truck and moved.any(at => fitting.start == at or fitting.end == at)
  })

  is_on_record = errors.keys().all(at => times.has(at))
  is_open = not changed.any(id => @is_settled(@fittings[id].tire))
  if not @accepts(:correct, reply, is_on_record and could_be_true and is_open) { return }

  before = changed.map(id => @shown_fitting(id))
  @rewrite_past(truck, meters)
  for was in before {
    @record("corrected", @fittings[was.id].tire, was, @shown_fitting(was.id))
  }
}

fn Model.set_depths(edit self, line: Int, depths: Depths) {
  reply = @mines[0].set_depths(line, depths.new_mm, depths.worn_mm)
  is_measured = @tires_of(line).any(tire => @depth(tire) is not none)
  if @accepts(:set_depths, reply, @lines[line].settled_for is none and not is_measured) {
    @lines[line].depths = depths
  }
}

fn Model.could_have(self, tire: Int, mm: Int) -> Bool {
  @depths_for(tire) is some(depths) and mm <= depths.new_mm
}

fn Model.inspect(edit self, new: Inspection) {
  Inspection { tire, at, mm } = new
  all = (@inspections_of(tire) + [new]).sorted_by(inspection => inspection.at)
  only_wears = List
    .filled_by(all.size - 1, i => i + 1)
    .all(i => all[i - 1].at < all[i].at and all[i - 1].mm >= all[i].mm)
  is_in_use = @tires[tire].delivered_at <= at and @failure_of(tire) is none
  reply = @mines[0].inspect(tire, hour(at), mm)
  if @accepts(:inspect, reply, is_in_use and only_wears and @could_have(tire, mm)) {
    @inspections[reply.int_at("id")] = new
  }
}

fn Model.delete_inspection(edit self, id: Int) {
  reply = @mines[0].shop.delete("/inspections/{id}")
  if @accepts(:delete_inspection, reply, @failure_of(@inspections[id].tire) is none) {
    _ = @inspections.swap_remove(id)
  }
}

fn Model.report(edit self, tire: Int, cause: Cause, mm: Int?) {
  reply = @mines[0].report(tire, cause, mm)
  if mm is none and @depths_for(tire) is not none {
    expect reply.status() == 400
    @outcomes.push((:report, 400))
    return
  }

  fits = if mm is some(depth) {
    @could_have(tire, depth) and depth <= (@latest(tire)?.mm else depth)
  } else {
    true
  }

  if @accepts(:report, reply, @status(tire) == "in_stock" and fits) {
    @failures[reply.int_at("id")] = Failure { tire, cause, reported_mm: mm }
  }
}

fn Model.withdraw(edit self, id: Int) {
  is_answered = @failures[id].is_disputed or @failures[id].is_decided
  if @accepts(:withdraw, @mines[0].shop.delete("/failures/{id}"), not is_answered) {
    _ = @failures.swap_remove(id)
  }
}

fn Model.agree(edit self, id: Int, by: Int) {
  reply = @mines[by - 1].agree(id)
  if @hides(:agree, reply, by, @supplier_of(@failures[id].tire)) { return }
  if @accepts(:agree, reply, not @failures[id].is_decided) { @failures[id].is_decided = true }
}

fn Model.may_answer_with(self, failure: Failure, mm: Int?) -> Bool {
  depth = mm else return true
  failure.reported_mm is not none and @could_have(failure.tire, depth)
}

fn Model.dispute(edit self, id: Int, cause: Cause, hours: Int?, mm: Int?, by: Int) {
  (reply, failure) = (@mines[by - 1].dispute(id, cause, hours, mm), @failures[id])
  if @hides(:dispute, reply, by, @supplier_of(failure.tire)) { return }
  is_answered = failure.is_disputed or failure.is_decided
  differs = cause != failure.cause
    or (hours is some(figure) and figure != @hours(failure.tire))
    or (mm is not none and mm != failure.reported_mm)
  if @accepts(:dispute, reply, not is_answered and differs and @may_answer_with(failure, mm)) {
    @failures[id] = Failure { ..failure, is_disputed: true, disputed_hours: hours, disputed_mm: mm }
  }
}

fn Model.rule(edit self, id: Int, cause: Cause, mm: Int?) {
  is_allowed = not @failures[id].is_decided and @may_answer_with(@failures[id], mm)
  if @accepts(:rule, @mines[0].rule(id, cause, mm), is_allowed) {
    @failures[id] = Failure { ..@failures[id], cause, ruled_mm: mm, is_decided: true }
  }
}

fn Model.lower(edit self, id: Int, quantity: Int) {
  line = @lines[id]
  is_allowed = line.settled_for is none and @tires_of(id).size <= quantity <= line.terms.quantity
  if not @accepts(:lower, @mines[0].lower_quantity(id, quantity), is_allowed) { return }
  @lines[id].terms.quantity = quantity
  total = cost(@lines_of(line.order).map(other => other.terms))
  @orders[line.order].credit_used = min(@orders[line.order].credit_used, total)
}

fn Model.credit(edit self, id: Int, cents: Int, by: Int) {
  (reply, line) = (@mines[by - 1].credit(id, cents, "CN-{@outcomes.size}"), @lines[id])
  if @hides(:credit, reply, by, line.supplier) { return }
  if @accepts(:credit, reply, line.settled_for is none and line.interim + cents <= @due(id)) {
    @lines[id].interim += cents
  }
}

fn Model.can_settle(self, id: Int) -> Bool {
  @lines[id].settled_for is none
    and @tires_of(id).count(tire => @is_decided(tire)) == @lines[id].terms.quantity
}

fn Model.settle(edit self, id: Int, by: Int) {
  reply = @mines[by - 1].supplier.post("/lines/{id}/settlement", "")
  if @hides(:settle, reply, by, @lines[id].supplier) { return }
  if @accepts(:settle, reply, @can_settle(id)) {
    expect reply.int_at("final_cents") == @due(id) - @lines[id].interim
    @lines[id].settled_for = @due(id)
  }
}

// ## Comparing

data Listed<T> { items: List<T>, next: Text? }
Listed<T: Json> is Json

data ShownTire is Json {
  id: Int,
  line_id: Int,
  status: Text,
  hours: Int,
  cause: Cause?,
  is_decided: Bool,
  tread_mm: Int?,
  forecast_hours: Int?,
}

data ShownFitting is Json { id: Int, fitted_meter: Int, removed_meter: Int?, hours: Int }

data ShownAmendment is Json {
  kind: Text,
  tire_id: Int,
  line_id: Int,
  from_line_id: Int?,
  serial: Text,
  before: ShownFitting?,
  after: ShownFitting?,
}

data ShownInspection is Json { id: Int, tire_id: Int, at: Moment, tread_mm: Int, hours: Int }

data ShownFailure is Json {
  id: Int,
  serial: Text,
  hours: Int,
  disputed_hours: Int?,
  reported_tread_mm: Int?,
  disputed_tread_mm: Int?,
  decided_tread_mm: Int?,
}

data ShownTotals { promised_hours: Int, waived_hours: Int, achieved_hours: Int, credit_cents: Int }
data ShownForecast { shortfall_hours: Int, credit_cents: Int, final_cents: Int }

data ShownLine is Json {
  id: Int,
  terms: Terms,
  new_mm: Int?,
  worn_mm: Int?,
  totals: ShownTotals,
  forecast: ShownForecast,
  interim_cents: Int,
  settled_credit_cents: Int?,
}

data ShownOrder is Json { id: Int, payable_cents: Int, credit_used_cents: Int, is_open: Bool }
data ShownBalance is Json { supplier_id: Int, unused_cents: Int }

fn Model.shown_tire(self, id: Int) -> ShownTire {
  ShownTire {
    id,
    line_id: @tires[id].line,
    status: @status(id),
    hours: @hours(id),
    cause: @failure_of(id)?.cause,
    is_decided: @is_decided(id),
    tread_mm: @depth(id),
    forecast_hours: @forecast(id),
  }
}

fn Model.shown_fitting(self, id: Int) -> ShownFitting {
  fitting = @fittings[id]
  ShownFitting {
    id,
    fitted_meter: @meter(fitting.truck, fitting.start),
    removed_meter: fitting.end.map(at => @meter(fitting.truck, at)),
    hours: all_hours.count(at => @earns(fitting, at)),
  }
}

fn Model.shown_inspection(self, id: Int) -> ShownInspection {
  Inspection { tire, at, mm } = @inspections[id]
  ShownInspection { id, tire_id: tire, at: hour(at), tread_mm: mm, hours: @hours(tire, by: at) }
}

fn Model.shown_failure(self, id: Int) -> ShownFailure {
  failure = @failures[id]
  ShownFailure {
    id,
    serial: @tires[failure.tire].serial,
    hours: @hours(failure.tire),
    disputed_hours: failure.disputed_hours,
    reported_tread_mm: failure.reported_mm,
    disputed_tread_mm: failure.disputed_mm,
    decided_tread_mm: if failure.is_decided { failure.depth() } else { none },
  }
}

fn Model.shown_line(self, id: Int) -> ShownLine {
  Line { terms, depths, interim, settled_for, .. } = @lines[id]
  excluded = @tires_of(id).size - @counted(id).size
  waived_hours = @tires_of(id).sum(tire => @waived(tire))
  totals = ShownTotals {
    promised_hours: terms.guaranteed_hours * (terms.quantity - excluded) - waived_hours,
    waived_hours,
    achieved_hours: @counted(id).sum(tire => @hours(tire)),
    // Whatever has happened since, a settled line is still worth what it settled for.
    credit_cents: settled_for else @due(id),
  }

  credit_cents = settled_for else @due(id, is_forecast: true)
  forecast = ShownForecast {
    shortfall_hours: @shortfall(id, is_forecast: true),
    credit_cents,
    final_cents: credit_cents - interim,
  }

  ShownLine {
    id,
    terms,
    new_mm: depths?.new_mm,
    worn_mm: depths?.worn_mm,
    totals,
    forecast,
    interim_cents: interim,
    settled_credit_cents: settled_for,
  }
}

fn Model.shown_order(self, id: Int) -> ShownOrder {
  (lines, credit_used_cents) = (@lines_of(id), @orders[id].credit_used)
  ShownOrder {
    id,
    payable_cents: cost(lines.map(line => line.terms)) - credit_used_cents,
    credit_used_cents,
    is_open: lines.any(line => line.settled_for is none),
  }
}

fn listed<T: Json + Owned>(viewer: TestClient, path: Str, filter: Str = "") -> List<T> {
  var items = List<T>(), after = ""
  loop {
    reply = viewer.get("{path}?after={after.percent_encode()}{filter}")
    expect (path, reply.status()) == (path, 200)
    page = json.decode<Listed<T>>(reply.body)
    items.append(take page.items)
    after = page.next else return items
  }
}

// `suppliers` are those whose rows the viewer should be shown.
fn Model.compare(self, viewer: TestClient, suppliers: [Int]) {
  tires = @tires.keys().sorted().filter(id => suppliers.has(@supplier_of(id)))
  fittings = @fittings.keys().sorted().filter(id => tires.has(@fittings[id].tire))
  inspections = @inspections.keys().sorted().filter(id => tires.has(@inspections[id].tire))
  failures = @failures.keys().sorted().filter(id => tires.has(@failures[id].tire))
  lines = @lines.keys().filter(id => suppliers.has(@lines[id].supplier))
  orders = @orders.keys().filter(id => suppliers.has(@orders[id].supplier))
  expect listed<ShownTire>(viewer, "/tires") == tires.map(id => @shown_tire(id))
  expect listed<ShownFitting>(viewer, "/fittings") == fittings.map(id => @shown_fitting(id))
  expect listed<ShownAmendment>(viewer, "/amendments")
    == @amendments.filter(entry => suppliers.has(@lines[entry.line_id].supplier))
  expect listed<ShownInspection>(viewer, "/inspections")
    == inspections.map(id => @shown_inspection(id))
  expect listed<ShownFailure>(viewer, "/failures") == failures.map(id => @shown_failure(id))
  expect listed<ShownLine>(viewer, "/lines") == lines.map(id => @shown_line(id))
  expect listed<ShownOrder>(viewer, "/orders") == orders.map(id => @shown_order(id))
  expect listed<ShownBalance>(viewer, "/balances")
    == suppliers.map(id => ShownBalance { supplier_id: id, unused_cents: @unused(id) })
}

// ## Drawing a history

// Most actions go to a row that they suit, so that a history gets somewhere.
fn pick<T>(edit rng: Rng, rows: Map<Int, T>, suits: fn(Int) -> Bool) -> Int? {
  suited = rows.keys().filter(suits)
  if suited.is_empty() or rng.chance(0.2) { rng.choice(rows.keys()) } else { rng.choice(suited) }
}

fn draw_terms(edit rng: Rng) -> Terms {
  Terms {
    quantity: 1 + rng.below(3),
    unit_price_cents: 1 + rng.below(2_000),
    guaranteed_hours: 1 + rng.below(12),
  }
}

// An amount is most likely to go wrong at its limit, or a cent over it.
fn draw_cents(edit rng: Rng, limit: Int) -> Int {
  max([limit / 2, limit, limit + 1][rng.below(3)], 1)
}

fn draw_depths(edit rng: Rng) -> Depths {
  Depths { new_mm: 20 + rng.below(6), worn_mm: rng.below(8) }
}

// It's usually given just if one is wanted, and is then seldom above `limit`.
fn draw_depth(edit rng: Rng, limit: Int?) -> Int? {
  if rng.chance(0.1) == (limit is none) { rng.below((limit else 20) + 2) } else { none }
}

fn draw_caller(edit rng: Rng, owner: Int) -> Int {
  if rng.chance(0.2) { 3 - owner } else { owner }
}

fn Model.act(edit self, edit rng: Rng, action: Action) {
  (truck, at) = (1 + rng.below(2), rng.below(last_hour))
  cause = Cause.all[rng.below(Cause.all.size)]
  match action {
    // The limit keeps every list to one page.
    :order => if @lines.size < 15 {
      supplier = 1 + rng.below(2)
      lines = List.filled_by(1 + rng.below(2), _ => draw_terms(edit rng))
      credit = if rng.chance(0.2) { 0 } else { draw_cents(edit rng, @unused(supplier)) }
      @order(supplier, lines, min(credit, cost(lines)))
    }
    :deliver => {
      line = pick(edit rng, @lines, id => @tires_of(id).size < @lines[id].terms.quantity)
      @deliver(line else return, at / 4)
    }
    :delete_tire => @delete_tire(rng.choice(@tires.keys()) else return)
    :move => {
      tire = pick(edit rng, @tires, id => @hours(id) > 0) else return
      line = pick(edit rng, @lines, id => @could_take(id, tire)) else return
      @move(tire, line, is_by_arbiter: rng.chance(0.6))
    }
    :read => @read(truck, at)
    :misread => @misread(truck, at, rng.below(7) - 3)
    :delete_reading => @delete_reading(rng.choice(@readings.keys()) else return)
    :fit => {
      tire = pick(edit rng, @tires, id => @failure_of(id) is none) else return
      end = if rng.chance(0.4) { none } else { some(min(at + rng.below(12), last_hour)) }
      @fit(Fitting { tire, truck, position: 1 + rng.below(6), start: at, end })
    }
    :remove => {
      id = pick(edit rng, @fittings, id => @fittings[id].end is none) else return
      @remove(id, min(@fittings[id].start + rng.below(12), last_hour))
    }
    :delete_fitting => @delete_fitting(rng.choice(@fittings.keys()) else return)
    :add_fitting => {
      tire = pick(edit rng, @tires, id => @failure_of(id) is not none) else return
      end = min(at + rng.below(12), last_hour)
      @add_fitting(Fitting { tire, truck, position: 1 + rng.below(6), start: at, end })
    }
    :void => {
      id = pick(edit rng, @fittings, id => @failure_of(@fittings[id].tire) is not none)
      @void(id else return)
    }
    :replace => {
      id = pick(edit rng, @fittings, id => @failure_of(@fittings[id].tire) is not none) else return
      elsewhere = Fitting { ..@fittings[id], truck, position: 1 + rng.below(6) }
      place = if rng.chance(0.5) { @fittings[id] } else { elsewhere }
      @replace(id, Fitting { ..place, start: at, end: min(at + rng.below(12), last_hour) })
    }
    :correct => {
      (error, last) = (rng.below(7) - 3, at + rng.below(last_hour))
      var errors = Map<Int, Int>()
      for time in @read_at(truck) {
        if at <= time <= last {
          errors[time] = if rng.chance(0.1) { 0 } else { error }
        }
      }

      if errors.is_empty() or rng.chance(0.1) { errors[at] = error }
      @correct(truck, errors)
    }
    :set_depths => {
      line = pick(edit rng, @lines, id => @lines[id].depths is none) else return
      @set_depths(line, draw_depths(edit rng))
    }
    :inspect => {
      tire = pick(edit rng, @tires, id => @status(id) != "retired" and @hours(id) > 0) else return

      // Tread wears about a millimeter an hour, so most inspections agree with the others.
      @inspect(Inspection { tire, at, mm: last_hour - at + rng.below(3) - 1 })
    }
    :delete_inspection => @delete_inspection(rng.choice(@inspections.keys()) else return)
    :report => {
      tire = pick(edit rng, @tires, id => @status(id) == "in_stock" and @hours(id) > 0) else return
      @report(tire, cause, draw_depth(edit rng, @latest(tire)?.mm else @depths_for(tire)?.new_mm))
    }
    :withdraw | :agree | :dispute | :rule => {
      id = pick(edit rng, @failures, id => not @failures[id].is_decided) else return
      by = draw_caller(edit rng, @supplier_of(@failures[id].tire))
      mm = match rng.below(3) {
        0 => none
        1 => @failures[id].reported_mm
        else => draw_depth(edit rng, @depths_for(@failures[id].tire)?.new_mm)
      }

      match action {
        :agree => @agree(id, by)
        :dispute => {
          hours = @hours(@failures[id].tire) + rng.below(2)
          @dispute(id, cause, if rng.chance(0.3) { none } else { some(hours) }, mm, by)
        }
        :rule => @rule(id, cause, mm)
        else => @withdraw(id)
      }
    }
    :lower => {
      id = pick(edit rng, @lines, id => @orders[@lines[id].order].credit_used > 0) else return
      @lower(id, rng.below(4))
    }
    :credit => {
      id = pick(edit rng, @lines, id => @due(id) > 0) else return
      cents = draw_cents(edit rng, @due(id) - @lines[id].interim)
      @credit(id, cents, draw_caller(edit rng, @lines[id].supplier))
    }
    :settle => {
      id = pick(edit rng, @lines, id => @can_settle(id)) else return
      @settle(id, draw_caller(edit rng, @lines[id].supplier))
    }
  }
}

// No history may leave a line that can't be settled.
fn Model.finish(edit self) {
  for id in @fittings.keys() {
    if @fittings[id].end is none { @remove(id, last_hour) }
  }

  for id in @tires.keys() {
    if @failure_of(id) is none {
      @report(id, :wear, @latest(id)?.mm else @depths_for(id).map(depths => depths.new_mm / 2))
    }
  }

  for id in @failures.keys() { @agree(id, @supplier_of(@failures[id].tire)) }
  for id in @lines.keys() {
    @lower(id, @tires_of(id).size)
    @compare(@mines[0].buyer, [1, 2])
    @settle(id, @lines[id].supplier)
    expect listed<ShownAmendment>(@mines[0].buyer, "/amendments", "&line_id={id}")
      == @amendments.filter(entry => entry.line_id == id or entry.from_line_id == id)
  }

  expect @lines.values().all(line => line.settled_for is not none)
}

// Each history begins with two lines from supplier 1, of which the first has depths, and one from
// supplier 2. This returns the outcomes of the actions that were drawn.
fn play(seed: Int, steps: Int) -> List<(Action, Int)> {
  var rng = random.new(seed)
  var model = Model {
    mines: [add_mine("andes"), add_mine("rival")],
    worked: List.filled_by(2, _ => List.filled_by(last_hour, _ => rng.chance(0.7))),
  }

  _ = (model.mines[0].add_truck("T1"), model.mines[0].add_truck("T2"))
  model.order(1, [draw_terms(edit rng), draw_terms(edit rng)])
  model.order(2, [draw_terms(edit rng)])
  model.set_depths(1, draw_depths(edit rng))
  weights = Action.all.map(action => action.weight)
  for _ in 0..steps {
    model.act(edit rng, Action.all[rng.weighted(weights) else panic("the weights are positive")])
    model.compare(model.mines[0].buyer, [1, 2])
  }

  outcomes = copy model.outcomes
  model.finish()
  for i, mine in model.mines { model.compare(mine.supplier, [i + 1]) }
  outcomes
}

test "the server agrees with a plain model, whatever is recorded late or taken back" (seed: u32) {
  set_time_limit(30m)
  with_server(() => _ = play(seed, 100))
}

fn Action.statuses(self) -> List<Int> {
  match self {
    :read | :delete_reading => [@accepted]
    :agree | :dispute | :credit | :settle => [@accepted, 409, 404]
    :report => [@accepted, 409, 400]
    else => [@accepted, 409]
  }
}

// This shows that the histories aren't all refusals, and that they reach each kind of outcome.
test "a few long histories have each action both accepted and refused" {
  set_time_limit(20m)
  var missing = Action.all.flat_map(action => action.statuses().map(status => (action, status)))
  for seed in 1..=4 {
    if missing.is_empty() { break }
    with_server(() => {
      outcomes = play(seed, 400)
      missing.retain(outcome => not outcomes.has(outcome))
    })
  }

  expect missing == []
}
