// No route should be able to break the database's rules, so these tests send it bad writes
// directly. After the helpers, they go from accounts and orders through a tire's life to its
// credits, and end with upgrades. A list of writes pairs each with the rule that has to refuse it.
import keys
import sql
import unicode
import server/db { Schema }
import server/scenarios
import server/test_db
import ./guarantee { Cause, GuaranteedHours, Life, Price, Terms }
import ./main
import ./scenes { Mine, OrderLine, add_mine, hour, with_server }
import ./tread { Depth, Tread }

with scenarios
with Keys, keys.KeyChecks = scenes.test_keys()

// ## Helpers

// Line 1 is settled, with tire 1, fitting 1 and failure 1. Line 2 has tire 2, whose failure 2 is
// disputed, and tire 3, which is at position 1 of truck 3. Accounts 3, 4 and 5 are the shop's, the
// arbiter's and the supplier's.
fn set_up() -> Mine {
  mine = add_mine()
  _ = (mine.agree(mine.wear_out(mine.order(1), "a1", 1_000, :defect)), mine.settle(1))
  _ = mine.dispute(mine.wear_out(mine.order(2, "PO-2"), "a2", 1_000, :defect), :accident)
  _ = mine.deliver(2, ["a3"])
  _ = mine.fit(3, mine.add_truck("T3"), 1, hour(0), 0)
  mine
}

// Tire 4 is in stock, and truck 4 has one reading.
fn set_up_spares() {
  mine = set_up()
  _ = mine.deliver(mine.order(1, "PO-3"), ["a4"])
  _ = mine.read_meter(mine.add_truck("T4"), hour(0), 0)
}

// Line 3 goes from 100 mm to 20, and has tires 4 to 6. The first two had 80 mm on January 2, 2023,
// and tire 5 has since been reported as worn at 40, in failure 3.
fn set_up_tread() -> Mine {
  mine = set_up()
  _ = (mine.set_depths(mine.order(3, "PO-3")), mine.deliver(3, ["a4", "a5", "a6"]))
  _ = (mine.inspect(4, hour(24), 80), mine.inspect(5, hour(24), 80))
  expect mine.report(5, :wear, 40).status() == 201
  mine
}

const new_fitting: Sql =
  "insert into fitting (supplier_id, fitted_at, fitted_meter, tire_id, truck_id, position) values"

const new_credit: Sql = "insert into credit (supplier_id, issued_by, line_id, kind, cents)"

// Settles the line in `figure` for its cents, with a final credit that makes the credits add up.
const settle: Sql = """
  final as ({new_credit} select 1, 5, line_id, 'final',
    cents - (select coalesce(sum(credit.cents), 0) from credit where credit.line_id = figure.line_id)
    from figure)
  update line set settled_at = now(), settled_credit_cents = cents from figure where id = line_id
  """

type Outcome = saved | refused(status: Int, detail: Text)

// `rule` is a rule's name, or some words from its message.
fn Outcome.is_refused_by(self, rule: Str) -> Bool {
  self is :refused(_, detail) and detail.contains(rule)
}

fn outcome_of(statement: Sql) -> Outcome {
  with db.Pool = db.new_pool(), db.Db = test_db.of_scene() {
    _ = db.execute(db.unchecked(statement)) catch e { return :refused(e.status, "{e.detail()}") }
  }

  :saved
}

// For a race. It runs the statement and then `checks` at read committed, and commits in a later
// step.
fn outcome_of_slow(statement: Sql, checks: Sql = "all") -> Outcome {
  with db.Pool = db.new_pool(), db.Db = test_db.of_scene() {
    db.read_committed(tx => {
      tx.execute(db.unchecked(statement))
      tx.execute(db.unchecked("set constraints {checks} immediate"))
      _ = tx.one<Int>(db.unchecked("select 1"))
    }) catch e {
      return :refused(e.status, "{e.detail()}")
    }
  }

  :saved
}

fn expect_refusals(writes: [(Text, Sql)]) {
  for (rule, statement) in writes { expect outcome_of(statement).is_refused_by(rule) }
}

// Settles line 3, which is owed 4,000,000 cents.
fn race_to_settle(mine: Mine, is_by_server: Bool) -> Outcome {
  if not is_by_server {
    return outcome_of_slow("with figure (line_id, cents) as (values (3, 4000000)), {settle}")
  }

  reply = mine.settle(3)
  if reply.status() == 201 { :saved } else { :refused(reply.status(), reply.body) }
}

// ## Accounts

const bad_accounts: List<(Text, Sql)> = [
  // An account with no supplier reaches every supplier's rows.
  ("account_check", "update account set supplier_id = null where id = 5"),
  ("first_admin_has_no_stored_token", "update account set token_hash = sha256('a') where id = 1"),
]

test "a supplier's account keeps its supplier, and the first admin has no stored token" {
  with_server(() => {
    _ = set_up()
    expect_refusals(bad_accounts)
  })
}

// ## Names

test "the database's key for each character is Unicode's, or nothing if it's invisible" {
  set_time_limit(5m)
  with_server(() => {
    // The other planes have no letters with a case, and nothing that's invisible.
    rows = test_db.rows("""
      select code, name_key(chr(code)) from generate_series(1, x'e0fff'::int) code
      where (code < x'd800'::int or code between x'e000'::int and x'1ffff'::int or code >= x'e0000'::int)
        and name_key(chr(code)) <> normalize(chr(code), nfd)
      """)
    keys = Map.of(rows, row => (row[0] else "", row[1] else ""))
    for code in 1..=0x10ffff {
      c = Char.of(u32(code)) else continue
      is_invisible = unicode.is_default_ignorable(c) or unicode.category(c) == :control
      expected = if is_invisible { "" } else { unicode.nfd(unicode.fold_full(unicode.nfd("{c}"))) }
      expect (code, keys.get("{code}") else unicode.nfd("{c}")) == (code, expected)
    }
  })
}

test "the database refuses another spelling of a name, even from a program that skips the server" {
  with_server(() => {
    expect set_up().credit(2, 1, "CN-1").status() == 201
    writes: List<Sql> = [
      "insert into supplier (name) values ('andeſ')",
      "insert into truck (name, positions) values ('T' || chr(8203) || '3', 6)",
      "insert into purchase_order (supplier_id, reference, placed_by) values (1, 'po-1' || chr(29), 2)",
      """
        insert into credit (supplier_id, issued_by, line_id, kind, cents, reference)
        values (1, 5, 2, 'interim', 1, 'CN-1' || chr(29))
        """,
    ]

    for statement in writes {
      expect outcome_of(statement).is_refused_by("name_is_taken_once")
    }
  })
}

// ## Orders and lines

const overspending: List<(Text, Sql)> = [
  (
    "order_spends_unused_credit",
    "insert into purchase_order (supplier_id, reference, placed_by, credit_used_cents) values (1, 'a', 2, 4000001)",
  ),
  ("order_spends_no_more_later", "update purchase_order set credit_used_cents = 1"),
]

test "an order spends only unused credit, and only as it's placed" {
  with_server(() => {
    _ = set_up()
    expect_refusals(overspending)
  })
}

// Order 3 has line 3, and uses 500 cents of credit.
const bad_refunds: List<(Text, Sql)> = [
  ("order_uses_no_more_than_it_costs", "update line set quantity = 0 where id = 3"),
  (
    "order_returns_only_unneeded_credit",
    "update purchase_order set credit_used_cents = 499 where id = 3",
  ),
]

test "an order uses no more credit than it costs, and gives back only what it no longer needs" {
  with_server(() => {
    expect set_up().place_order("PO-3", credit_used_cents: 500).status() == 201
    expect_refusals(bad_refunds)
  })
}

const bad_lines: List<(Text, Sql)> = [
  ("line_is_not_overfilled", "update line set quantity = 1 where id = 2"),
  ("line_keeps_its_terms", "update line set quantity = 3 where id = 2"),
  ("line_keeps_its_terms", "update line set unit_price_cents = 1 where id = 2"),
  ("line_keeps_its_terms", "update line set guaranteed_hours = 1 where id = 2"),
  ("line_keeps_its_terms", "update line set order_id = 1 where id = 2"),
  ("line_has_usable_tread", "update line set new_mm = 20, worn_mm = 20 where id = 2"),
  ("line_has_usable_tread", "update line set new_mm = 20 where id = 2"),
]

test "a line keeps its terms and room for its tires, and its depths leave some tread to use" {
  with_server(() => {
    _ = set_up()
    expect_refusals(bad_lines)
  })
}

// ## Tires, fittings and hours

const rewritten_tires: List<(Text, Sql)> = [
  ("tire_changes_only_its_line", "update tire set serial = 'B' where id = 4"),
  ("tire_changes_only_its_line", "update tire set delivered_at = now() where id = 4"),
  ("tire_changes_only_its_line", "update tire set id = 99 where id = 4"),
]

test "a tire keeps its id, its serial and its delivery" {
  with_server(() => {
    set_up_spares()
    expect_refusals(rewritten_tires)
  })
}

const overlapping_fittings: List<(Text, Sql)> = [
  ("tire_is_in_one_place", "{new_fitting} (1, now(), 0, 3, 1, 2)"),
  ("position_holds_one_tire", "{new_fitting} (1, now(), 0, 2, 3, 1)"),
]

test "the database keeps a tire in one place, and one tire in a position" {
  with_server(() => {
    _ = set_up()
    expect_refusals(overlapping_fittings)
  })
}

// Fits tire 4 to truck 3 at the start of 2024, with the meter at 50. The rest of the statement
// gives the truck, the time and the meter of the fitting's reading.
const fit_and_read: Sql = """
  with added as ({new_fitting} (1, '2024-01-01Z', 50, 4, 3, 2) returning id)
  insert into reading (fitting_id, truck_id, at, meter) select (select id from added),
  """

// Removes tire 3 in the same way.
const remove_and_read: Sql = """
  with removed as (update fitting set removed_at = '2024-01-01Z', removed_meter = 50 where id = 3)
  insert into reading (fitting_id, truck_id, at, meter) select 3,
  """

const unearned_hours: List<(Text, Sql)> = [
  ("fitting_meters_are_readings", "{new_fitting} (1, '2024-01-01Z', 50, 4, 3, 2)"),
  ("fitting_meters_are_readings", "{fit_and_read} 4, '2024-01-01Z', 50"),
  ("fitting_meters_are_readings", "{fit_and_read} 3, '2024-01-02Z', 50"),
  ("fitting_meters_are_readings", "{fit_and_read} 3, '2024-01-01Z', 51"),
  ("fitting_meters_are_readings", "{remove_and_read} 4, '2024-01-01Z', 50"),
  ("fitting_meters_are_readings", "{remove_and_read} 3, '2024-01-02Z', 50"),
  ("fitting_meters_are_readings", "{remove_and_read} 3, '2024-01-01Z', 49"),
  ("fitting_meters_are_readings", "delete from reading where fitting_id = 3"),
  ("fitting_meters_are_readings", "delete from reading where fitting_id = 1 and meter > 0"),
  ("fitting_meters_are_readings", "update reading set meter = 1 where fitting_id = 3"),
  ("reading_changes_only_its_meter", "update reading set at = now() where truck_id = 4"),
  ("reading_changes_only_its_meter", "update reading set truck_id = 3 where truck_id = 4"),
  ("fitting_follows_delivery", "update tire set delivered_at = '2023-01-02Z' where id = 3"),
  (
    "fitting_follows_delivery",
    """
      with added as ({new_fitting} (1, '2022-12-31Z', 0, 4, 3, 2) returning id)
      insert into reading (fitting_id, truck_id, at, meter) select id, 3, '2022-12-31Z', 0 from added
      """,
  ),
  ("fitting_keeps_its_place", "update fitting set tire_id = 4 where id = 3"),
]

test "the database refuses hours that aren't on a truck's meter, or come before delivery" {
  with_server(() => {
    set_up_spares()
    expect_refusals(unearned_hours)

    expect outcome_of("{fit_and_read} 3, '2024-01-01Z', 50") == :saved
    expect outcome_of("{remove_and_read} 3, '2024-01-01Z', 50") == :saved
    expect_refusals([
      (
        "fitting_keeps_its_place",
        "update fitting set removed_at = null, removed_meter = null where id = 3",
      ),
    ])
  })
}

// ## Inspections

const new_inspection: Sql = "insert into inspection (supplier_id, tire_id, at, tread_mm) values"

const bad_inspections: List<(Text, Sql)> = [
  ("one_inspection_at_a_time", "{new_inspection} (1, 4, '2023-01-02Z', 80)"),
  ("would have grown", "{new_inspection} (1, 4, '2023-01-03Z', 81)"),
  ("would have grown", "{new_inspection} (1, 4, '2023-01-01Z', 79)"),
  ("inspection_fits_its_tire", "{new_inspection} (1, 4, '2022-12-31Z', 90)"),
  ("inspection_fits_its_tire", "{new_inspection} (1, 4, '2023-01-01Z', 101)"),
  ("inspection_fits_its_tire", "{new_inspection} (1, 3, '2023-01-01Z', 50)"),
  ("inspection_never_changes", "update inspection set tread_mm = 79 where tire_id = 4"),
  ("retired_tire_gains_no_inspection", "{new_inspection} (1, 5, '2023-01-01Z', 90)"),
  ("retired_tire_loses_no_inspection", "delete from inspection where tire_id = 5"),
  ("inspected_line_keeps_its_depths", "update line set worn_mm = 30 where id = 3"),
  (
    "inspected_tire_is_never_deleted",
    """
      with gone as (delete from tire where id = 4 returning *)
      insert into tire select 4, line_id, supplier_id, serial, now() from gone
      """,
  ),
]

test "the database refuses an inspection that can't be true, or that comes too late" {
  with_server(() => {
    _ = set_up_tread()
    expect_refusals(bad_inspections)
    expect outcome_of("{new_inspection} (1, 4, '2023-01-01Z', 100)") == :saved
  })
}

// ## Failures

const bad_failures: List<(Text, Sql)> = [
  (
    "retired_tire_is_off_its_truck",
    "insert into failure (tire_id, supplier_id, reported_cause, report, reported_by) values (3, 1, 'wear', '', 3)",
  ),
  (
    "failure_starts_unanswered",
    """
      insert into failure (tire_id, supplier_id, reported_cause, report, reported_by, decided_cause)
      values (4, 1, 'defect', '', 3, 'defect')
      """,
  ),
  (
    "cause_is_agreed_or_ruled",
    "update failure set decided_cause = 'defect', decided_by = 3 where id = 2",
  ),
  (
    "cause_is_agreed_or_ruled",
    "update failure set decided_cause = 'accident', decided_by = 5 where id = 2",
  ),
  ("decided_cause_is_final", "update failure set report = 'changed' where id = 1"),
  ("answered_failure_stays", "delete from failure where id = 2"),
  ("report_and_dispute_stand", "update failure set reported_cause = 'accident' where id = 2"),
  ("report_and_dispute_stand", "update failure set disputed_cause = null where id = 2"),
  ("report_and_dispute_stand", "update failure set tire_id = 3 where id = 2"),
  ("disputed_hours_stand", "update failure set disputed_hours = 7 where id = 2"),
]

test "the database lets a cause be decided only by agreement or a ruling, and keeps what was said" {
  with_server(() => {
    set_up_spares()
    expect_refusals(bad_failures)
  })
}

const new_report: Sql = """
  insert into failure (supplier_id, reported_cause, report, reported_by, tire_id, reported_tread_mm)
  select 1, 'wear', '', 3,
  """

const decide: Sql = "update failure set decided_cause = reported_cause"

// Failure 2 has no depth, and tire 7 is on a line that has none.
const bad_depths: List<(Text, Sql)> = [
  ("reported_depth_fits_its_tire", "{new_report} 6, null"),
  ("reported_depth_fits_its_tire", "{new_report} 6, 101"),
  ("reported_depth_fits_its_tire", "{new_report} 4, 81"),
  ("reported_depth_fits_its_tire", "{new_report} 7, 40"),
  ("reported_and_disputed_depths_stand", "update failure set reported_tread_mm = 20 where id = 3"),
  ("reported_and_disputed_depths_stand", "update failure set reported_tread_mm = 20 where id = 2"),
  ("depth_is_part_of_a_dispute", "update failure set disputed_tread_mm = 60 where id = 3"),
  ("depth_is_part_of_a_dispute", "update failure set disputed_tread_mm = 60 where id = 2"),
  ("depth_is_decided_with_its_cause", "update failure set decided_tread_mm = 40 where id = 3"),
  ("depth_is_decided_with_its_cause", "{decide}, decided_by = 4 where id = 3"),
  (
    "depth_is_decided_with_its_cause",
    "{decide}, decided_by = 4, decided_tread_mm = 40 where id = 2",
  ),
  ("cause_is_agreed_or_ruled", "{decide}, decided_by = 3, decided_tread_mm = 40 where id = 3"),
  ("depth_is_agreed_or_ruled", "{decide}, decided_by = 5, decided_tread_mm = 60 where id = 3"),
  ("answered_depth_fits_its_line", "{decide}, decided_by = 4, decided_tread_mm = 101 where id = 3"),
  (
    "answered_depth_fits_its_line",
    "update failure set disputed_cause = 'wear', disputed_tread_mm = 101 where id = 3",
  ),
]

test "the database lets a depth be decided only by agreement or a ruling, and only once" {
  with_server(() => {
    mine = set_up_tread()
    _ = mine.deliver(mine.order(1, "PO-4"), ["a7"])
    expect_refusals(bad_depths)

    _ = (mine.set_depths(4), mine.report(7, :wear, 40), mine.dispute(3, :wear, tread_mm: 60))
    expect_refusals([
      ("reported_line_keeps_its_depths", "update line set worn_mm = 30 where id = 4"),
      (
        "reported_and_disputed_depths_stand",
        "update failure set disputed_tread_mm = 61 where id = 3",
      ),
    ])

    expect outcome_of("{decide}, decided_by = 4, decided_tread_mm = 50 where id = 3") == :saved
    expect_refusals([
      ("decided_cause_is_final", "update failure set decided_tread_mm = 51 where id = 3"),
    ])
  })
}

// ## Amendments

const unrecorded_amendments: List<(Text, Sql)> = [
  (
    "retired_tire_gains_by_amendment",
    """
      with added as ({new_fitting} (1, '2024-01-01Z', 1000, 1, 1, 2) returning id)
      insert into reading (fitting_id, truck_id, at, meter) select id, 1, '2024-01-01Z', 1000 from added
      """,
  ),
  (
    "rewritten_meter_is_on_record",
    """
      with read as (update reading set meter = 5 where fitting_id = 1 and meter > 0)
      update fitting set removed_meter = 5 where id = 1
      """,
  ),
  ("lost_fitting_is_on_record", "delete from fitting where id = 1"),
]

test "a settled tire's fittings can't be added to, rewritten or deleted without an entry" {
  with_server(() => {
    _ = set_up()
    expect_refusals(unrecorded_amendments)
  })
}

// Each of these keeps the fitting's readings in step with it. `chosen` has its id.
const quiet_changes: List<Sql> = [
  "delete from fitting where id in (table chosen)",
  """
    , moved as (update reading set meter = meter + 1 where fitting_id in (table chosen))
    update fitting set fitted_meter = fitted_meter + 1, removed_meter = removed_meter + 1
    where id in (table chosen)
    """,
]

test "no fitting is taken away or has a meter rewritten without an entry, at any stage" {
  change = each(quiet_changes)
  with_server(() => {
    mine = set_up()
    _ = mine.deliver(mine.order(1, "PO-3"), ["a4"])
    _ = mine.fit(4, mine.add_truck("T4"), 1, hour(0), 0, (hour(9), 5))
    for id in 1..=4 {
      outcome = outcome_of("with chosen as (select {id}::bigint) {change}")
      expect (id, outcome.is_refused_by("broke the rule")) == (id, true)
    }
  })
}

// The parts of an entry for a fitting, which are right for the shop's deletion of fitting 3.
data Entry {
  fitting: Int = 3,
  kind: Text = "deleted",
  by: Int = 3,
  line: Sql = "line_id",
  before: Sql = "fitted_meter, removed_meter, 0",
  after: Sql = "null, null, null",
}

fn Entry.statement(self, source: Sql = "fitting") -> Sql {
  """
    insert into amendment (kind, amended_by, reason, line_id,
      old_fitted_meter, old_removed_meter, old_hours, new_fitted_meter, new_removed_meter, new_hours,
      tire_id, supplier_id, serial, fitting_id, truck_id, position, fitted_at, removed_at)
    select {@kind}::text, {@by}::bigint, nullif({@kind}::text, 'deleted'), {@line}, {@before}, {@after},
      tire_id, tire.supplier_id, serial, fitting.id, truck_id, position, fitted_at, removed_at
    from {source} fitting join tire on tire.id = tire_id where fitting.id = {@fitting}
    """
}

fn Entry.with_deletion(self) -> Sql {
  "with entry as ({@statement()}) delete from fitting where id = {@fitting}"
}

test "an entry has to be true, is used once, and never changes" {
  with_server(() => {
    _ = set_up()
    expect_refusals([
      ("entry_shows_its_outcome", Entry {}.statement()),
      ("amendment_names_its_tire", Entry { line: "1" }.with_deletion()),
      ("entry_is_made_by_its_role", Entry { by: 5 }.with_deletion()),
      ("entry_is_made_by_its_role", Entry { kind: "voided" }.with_deletion()),
      ("amendment_fits_its_kind", Entry { after: "0, null, 0" }.with_deletion()),
      ("lost_fitting_is_on_record", Entry { before: "1, null, 0" }.with_deletion()),
      ("lost_fitting_is_on_record", Entry { before: "0, 1, 0" }.with_deletion()),
    ])

    expect outcome_of(Entry {}.with_deletion()) == :saved
    expect_refusals([
      ("amendment_never_changes", "update amendment set old_hours = 9"),
      ("amendment_is_never_deleted", "delete from amendment"),
      (
        "lost_fitting_never_returns",
        """
          with added as (insert into fitting values (3, 3, 1, 3, 1, '2023-01-01Z', 0))
          insert into reading (fitting_id, truck_id, at, meter) values (3, 3, '2023-01-01Z', 0)
          """,
      ),
    ])
  })
}

// Adds an hour on truck 1 to a tire, as fitting 9, along with whatever `rest` does.
fn past_fitting(tire: Int, rest: Sql) -> Sql {
  """
    with added as (insert into fitting
        values (9, {tire}::bigint, 1, 1, 1, '2024-01-01Z', 1000, '2024-01-02Z', 1001) returning *),
      ends as (insert into reading (fitting_id, truck_id, at, meter)
        values (9, 1, '2024-01-01Z', 1000), (9, 1, '2024-01-02Z', 1001))
    {rest}
    """
}

test "a retired tire's fittings come and go only by an arbiter's entry, on an open line" {
  with_server(() => {
    _ = set_up()
    added = Entry {
      fitting: 9,
      kind: "added",
      by: 4,
      before: "null, null, null",
      after: "1000, 1001, 1",
    }

    entry = added.statement(source: "added")
    expect_refusals([
      ("retired_tire_gains_by_amendment", past_fitting(2, "select 1")),
      ("amended_line_is_open", past_fitting(1, entry)),
      ("retired_tire_loses_by_amendment", Entry { fitting: 1 }.with_deletion()),
      ("retired_tire_loses_by_amendment", Entry { fitting: 2 }.with_deletion()),
      ("amended_line_is_open", Entry { fitting: 1, kind: "voided", by: 4 }.with_deletion()),
    ])

    expect outcome_of(past_fitting(2, entry)) == :saved
    expect outcome_of(Entry { fitting: 2, kind: "voided", by: 4 }.with_deletion()) == :saved
  })
}

// Moves the removal of fitting 1 or 2 to `meter`, after whatever `first` does.
fn rewrite(fitting: Int, meter: Int, first: Sql = "select 1") -> Sql {
  """
    with entry as ({first}),
      ends as (update reading set meter = {meter} where fitting_id = {fitting} and meter > 0)
    update fitting set removed_meter = {meter} where id = {fitting}
    """
}

fn correction(fitting: Int, meter: Int) -> Sql {
  entry = Entry { fitting, kind: "corrected", by: 4, after: "0, {meter}::bigint, {meter}::bigint" }
  rewrite(fitting, meter, entry.statement())
}

test "a meter is corrected only within the rules, on an open line, and with an entry each time" {
  with_server(() => {
    _ = set_up().read_meter(2, hour(500), 499)
    expect_refusals([
      ("amended_line_is_open", correction(1, 999)),
      ("run backward", correction(2, 498)),
      ("faster than the clock", correction(2, 1_001)),
      (
        "entry_shows_its_outcome",
        Entry { fitting: 2, kind: "corrected", by: 4, after: "0, 999, 999" }.statement(),
      ),
    ])

    expect outcome_of(correction(2, 999)) == :saved
    expect outcome_of(correction(2, 1_000)) == :saved
    expect outcome_of(rewrite(2, 999)).is_refused_by("rewritten_meter_is_on_record")
  })
}

test "an amendment that skips the server can't slip past a settlement" {
  is_by_server = each(true, false)
  with_server(() => {
    mine = set_up()
    _ = mine.agree(mine.wear_out(mine.order(1, "PO-3"), "a4", 1_000, :defect))
    voiding = Entry { fitting: 4, kind: "voided", by: 4 }.with_deletion()
    _ = scenes.at_once(() => outcome_of_slow(voiding), () => race_to_settle(mine, is_by_server))

    _ = mine.settle(3)
    expect mine.buyer.get("/lines/3").int_at("settled_credit_cents") == mine.credit_due(3)
  })
}

// ## Moves

// The parts of a move, which are right for an arbiter's move of tire 3 to line 3.
data Move { tire: Int = 3, to: Int = 3, by: Int = 4, from: Sql = "line_id", reason: Sql = "'a'" }

fn Move.entry(self) -> Sql {
  """
    insert into amendment (kind, tire_id, supplier_id, serial, from_line_id, line_id, amended_by, reason)
    select 'moved', id, supplier_id, serial, {@from}, {@to}::bigint, {@by}::bigint, {@reason}
    from tire where id = {@tire}
    """
}

fn Move.statement(self) -> Sql {
  """
    with entry as ({@entry()} returning tire_id, line_id)
    update tire set line_id = entry.line_id from entry where id = tire_id
    """
}

test "a tire changes line only with a true entry, and each entry is used once" {
  with_server(() => {
    mine = set_up()
    _ = (mine.order(2, "PO-3"), add_mine("rival").order(1, "R-1"))
    unrecorded: Sql = "update tire set line_id = 3 where id = 3"
    expect_refusals([
      ("moved_tire_is_on_record", unrecorded),
      ("moved_tire_is_on_record", "update tire set line_id = 3 where id = 1"),
      ("amendment_names_its_tire", Move {}.entry()),
      ("move_starts_where_its_tire_is", Move { from: "1" }.statement()),
      ("amendment_fits_its_kind", Move { to: 2 }.statement()),
      ("amendment_fits_its_kind", Move { reason: "null" }.statement()),
      ("entry_is_made_by_its_role", Move { by: 2 }.statement()),
      ("entry_is_made_by_its_role", Move { by: 5 }.statement()),
      ("amendment_supplier_id_line_id_fkey", Move { to: 4 }.statement()),
    ])

    expect outcome_of(Move { by: 3 }.statement()) == :saved
    expect_refusals([
      ("move_starts_where_its_tire_is", Move { from: "2" }.entry()),
      ("moved_tire_is_on_record", "update tire set line_id = 2 where id = 3"),
    ])

    expect outcome_of(Move { to: 2 }.statement()) == :saved
    expect outcome_of(unrecorded).is_refused_by("moved_tire_is_on_record")
    expect mine.supplier.get("/amendments?line_id=3").int_at("items.size") == 2
  })
}

test "a tire moves only between open lines, and only to one that has room" {
  with_server(() => {
    mine = set_up()
    _ = mine.order(1, "PO-3")
    expect_refusals([
      ("moved_tire_leaves_an_open_line", Move { tire: 1 }.statement()),
      ("amended_line_is_open", Move { to: 1 }.statement()),
    ])

    _ = mine.deliver(3, ["a4"])
    expect outcome_of(Move {}.statement()).is_refused_by("line_is_not_overfilled")
  })
}

test "a move that skips the server can't slip past a settlement" {
  is_by_server = each(true, false)
  with_server(() => {
    mine = set_up()
    _ = mine.agree(mine.wear_out(mine.order(1, "PO-3"), "a4", 1_000, :defect))
    _ = mine.order(1, "PO-4")
    move = Move { tire: 4, to: 4 }.statement()
    (moved, _) =
      scenes.at_once(() => outcome_of_slow(move), () => race_to_settle(mine, is_by_server))

    is_moved = moved == :saved
    expect mine.buyer.get("/lines/3").contains("settled_at") == not is_moved
    expect mine.credit_due(if is_moved { 4 } else { 3 }) == 4_000_000
  })
}

test "a retired tire moves only in an arbiter's name" {
  with_server(() => {
    _ = set_up().order(1, "PO-3")
    expect outcome_of(Move { tire: 2, by: 3 }.statement())
      .is_refused_by("retired_tire_moves_by_an_arbiter")
    expect outcome_of(Move { tire: 2 }.statement()) == :saved
  })
}

test "a tire moves only to a line that each of its depths fits" {
  (inspected, reported, disputed, ruled) =
    each((90, 40, 40, 40), (none, 90, 40, 40), (none, 40, 90, 40), (none, 40, 40, 90))
  with_server(() => {
    mine = add_mine()
    _ = (mine.set_depths(mine.order(1)), mine.deliver(1, ["a1"]), mine.order(1, "PO-2"))
    if inspected is some(depth) {
      _ = (mine.inspect(1, hour(0), depth), mine.inspect(1, hour(9), 50))
    }

    _ = (mine.report(1, :wear, reported), mine.dispute(1, :defect, tread_mm: disputed))
    expect mine.rule(1, :wear, ruled).status() == 200

    move = Move { tire: 1, to: 2 }.statement()
    expect outcome_of(move).is_refused_by("moved_depths_fit_their_line")
    _ = mine.set_depths(2, 89)
    expect outcome_of(move).is_refused_by("moved_depths_fit_their_line")
    _ = mine.set_depths(2, 90)
    expect outcome_of(move) == :saved
  })
}

// Each of these would do by itself, but not along with the tire's move to line 4, whose new tires
// have 85 mm.
const deeper: List<(Int, Sql)> = [
  (6, "{new_inspection} (1, 6, '2023-01-01Z', 90)"),
  (6, "{new_report} 6, 90"),
  (5, "update failure set disputed_cause = 'wear', disputed_tread_mm = 90 where id = 3"),
  (4, "update line set new_mm = 79 where id = 4"),
]

test "a move and a depth that skip the server can't slip past each other" {
  (tire, statement) = each(deeper)
  with_server(() => {
    mine = set_up_tread()
    _ = mine.set_depths(mine.order(1, "PO-4"), 85)
    move = Move { tire, to: 4 }.statement()
    outcomes = scenes.at_once(() => outcome_of_slow(move), () => outcome_of_slow(statement))
    expect outcomes is (:saved, :refused(_, _)) | (:refused(_, _), :saved)
  })
}

// ## Credits and settling

const bad_credits: List<(Text, Sql)> = [
  ("credit_is_interim_or_final", "{new_credit} values (1, 5, 2, 'goodwill', 9000000)"),
  ("credit_never_changes", "update credit set reference = 'changed'"),
  ("credit_is_never_deleted", "delete from credit"),
]

test "a credit is interim or final, and never changes" {
  with_server(() => {
    _ = set_up()
    expect_refusals(bad_credits)
  })
}

const bad_settlements: List<(Text, Sql)> = [
  (
    "line_starts_open",
    """
      with added as (
        insert into line (order_id, supplier_id, description, quantity, unit_price_cents,
          guaranteed_hours, settled_at, settled_credit_cents)
        values (1, 1, 'a', 1, 1, 1, now(), 0) returning id)
      {new_credit} select 1, 5, id, 'final', 0 from added
      """,
  ),
  ("line_settles_when_decided", "with figure (line_id, cents) as (values (2, 4000000)), {settle}"),
  (
    "settled_line_is_final",
    "update line set settled_at = null, settled_credit_cents = null where id = 1",
  ),
  (
    "settled_credits_add_up",
    "insert into credit (line_id, supplier_id, kind, cents, issued_by) values (1, 1, 'interim', 1, 5)",
  ),
  (
    "one_final_credit",
    "insert into credit (line_id, supplier_id, kind, cents, issued_by) values (1, 1, 'final', 0, 5)",
  ),
  ("final_credit_settles_its_line", "{new_credit} values (1, 5, 2, 'final', 9000000)"),
]

test "a line settles once, when its tires are decided, and with one final credit" {
  with_server(() => {
    _ = set_up()
    expect_refusals(bad_settlements)
  })
}

fn outcome_of_interim(line: Int, cents: Int) -> Outcome {
  outcome_of("{new_credit} values (1, 5, {line}, 'interim', {cents})")
}

fn outcome_of_settlement(line: Int, cents: Int) -> Outcome {
  outcome_of(
    "with figure as (select {line}::bigint as line_id, {cents}::bigint as cents), {settle}"
  )
}

type Worked = Int where 0 <= it <= 30_000

// A tire that has no cause is still running. One that has is disputed, and may then be ruled on.
// Its depths count only if the line has some, and are then cut down to a new tire's.
data History {
  hours: Worked,
  cause: Cause?,
  ruling: Cause?,
  reported_mm: Depth = 0,
  ruled_mm: Depth? = none,
}

data Depths { new_mm: Depth, worn_mm: Depth } where worn_mm < new_mm

fn Depths.tread(self, depth: Depth) -> Tread {
  Tread { new_mm: @new_mm, worn_mm: @worn_mm, tread_mm: min(depth, @new_mm) }
}

type Histories = List<History> where it.size <= 3

// Each tire works half its hours in a first fitting, and the rest in a second.
fn live(mine: Mine, tire: Int, history: History, depths: Depths?) -> Life {
  _ = (mine.deliver(1, ["a{tire}"]), mine.add_truck("T{tire}"))
  (half, hours) = (history.hours / 2, history.hours)
  _ = mine.fit(tire, tire, 1, hour(0), 70, (hour(half + 1), 70 + half))
  fitting = mine.fit(tire, tire, 1, hour(half + 10), 75 + half).int_at("id")
  _ = mine.read_meter(tire, hour(hours + 20), 75 + hours)
  reported = history.cause else return Life { hours, cause: none, is_decided: false }

  _ = mine.remove(fitting, hour(hours + 20), 75 + hours)
  _ = mine.read_meter(tire, hour(hours + 40), 90 + hours)
  tread = depths.map(line => line.tread(history.reported_mm))
  failure = mine.report(tire, reported, tread?.tread_mm).int_at("id")
  other: Cause = if reported == :accident { :wear } else { :accident }
  _ = mine.dispute(failure, other, tread_mm: depths?.new_mm)
  ruled = history.ruling else return Life { hours, cause: reported, is_decided: false, tread }
  ruled_tread = if history.ruled_mm is some(depth) {
    depths.map(line => line.tread(depth))
  } else {
    none
  }

  _ = mine.rule(failure, ruled, ruled_tread?.tread_mm)
  Life { hours, cause: ruled, is_decided: true, tread: ruled_tread else tread }
}

// The database has to take the proved figure from the server, and refuse one that's a cent out.
fn expect_same_figure(
  unit_price_cents: Price,
  guaranteed_hours: GuaranteedHours,
  all: Histories,
  depths: Depths? = none,
) {
  terms = Terms { quantity: all.size + 1, unit_price_cents, guaranteed_hours }
  with_server(() => {
    mine = add_mine()
    _ = mine.place_order("PO-1", [OrderLine.of(terms)])
    if depths is some(line) { _ = mine.set_depths(1, line.new_mm, line.worn_mm) }
    var lives = List<Life>()
    for i, history in all { lives.push(live(mine, i + 1, history, depths)) }

    due = guarantee.totals(terms, lives).credit_cents
    expect outcome_of_interim(1, due + 1).is_refused_by("interim_credits_fit_shortfall")
    if due > 0 { expect mine.credit(1, due, "CN-1").status() == 201 }
    expect outcome_of_interim(1, 1).is_refused_by("interim_credits_fit_shortfall")

    if not lives.all(life => life.is_decided) { return }
    _ = mine.lower_quantity(1, all.size)
    expect outcome_of_settlement(1, due + 1).is_refused_by("settlement_is_what_tires_give")
    if due > 0 {
      expect outcome_of_settlement(1, due - 1).is_refused_by("settlement_is_what_tires_give")
    }

    expect mine.settle(1).int_at("credit_cents") == due
  })
}

test "the database holds a line's credits to the proved figure" (
  price: Price,
  guaranteed: GuaranteedHours,
  histories: Histories,
  depths: Depths?,
) {
  set_time_limit(10m)
  expect_same_figure(price, guaranteed, histories, depths)
}

test "the database's figure goes by each tire's stage, and rounds as the proved one does" {
  set_time_limit(10m)
  early = History { hours: 1, cause: :accident, ruling: :defect }
  others: List<History> = [
    History { hours: 2, cause: none, ruling: none },
    History { hours: 8, cause: none, ruling: none },
    History { hours: 2, cause: :wear, ruling: none },
    History { hours: 2, cause: :accident, ruling: none },
    History { hours: 8, cause: :wear, ruling: :wear },
    History { hours: 20, cause: :wear, ruling: :wear },
    History { hours: 8, cause: :wear, ruling: :accident },
  ]

  // At this price, 3 or 9 missing hours end in half a cent, and 5 end in five sixths.
  expect_same_figure(99_999_999_997, 6, [early, each(others)])
}

test "the database's figure waives unused tread as the proved one does" {
  set_time_limit(10m)
  worn = History { hours: 2, cause: :wear, ruling: :wear, reported_mm: 27 }
  others: List<History> = [
    worn,
    History { ..worn, ruling: none },
    History { ..worn, ruling: :defect },
    History { ..worn, cause: :defect, ruled_mm: 41 },
    History { ..worn, ruled_mm: 5 },
    History { ..worn, hours: 30, ruled_mm: 100 },
  ]

  // At 27 mm, a tire waives 8.75 hours before that's rounded.
  expect_same_figure(1_001, 100, [worn, each(others)], Depths { new_mm: 100, worn_mm: 20 })
}

test "two interim credits that skip the server can't pass the shortfall together" {
  with_server(() => {
    _ = set_up()
    credit: Sql = "{new_credit} values (1, 5, 2, 'interim', 3000000)"

    // The other checks on a credit take turns, which could hide a missing lock in this one.
    (first, second) = scenes.at_once(
      () => outcome_of_slow(credit, checks: "interim_credits_fit_shortfall"),
      () => outcome_of_slow(credit, checks: "interim_credits_fit_shortfall"),
    )
    expect first == :saved or second == :saved
    expect [first, second].any(outcome => outcome.is_refused_by("interim_credits_fit_shortfall"))
  })
}

test "a wrong figure counts as the server's fault, and not the caller's" {
  with_server(() => {
    mine = set_up()
    _ = mine.lower_quantity(mine.order(1, "PO-3"), 0)
    expect outcome_of_interim(3, 1) is :refused(500, _)
    expect outcome_of_settlement(3, 1) is :refused(500, _)
  })
}

// ## Putting a new row in an old one's place

// Each of these does to a row what an update alone can't. Order 3 has line 3, and uses credit.
const row_swaps: List<(Text, Sql)> = [
  (
    "order_keeps_its_id_and_supplier",
    """
      with moved as (update line set supplier_id = 2 where order_id = 3)
      update purchase_order set supplier_id = 2 where id = 3
      """,
  ),
  (
    "order_keeps_its_id_and_supplier",
    """
      with moved as (
        update purchase_order set id = 99, reference = 'a', credit_used_cents = 0 where id = 3 returning *)
      insert into purchase_order (id, supplier_id, reference, placed_by) select 3, 1, 'PO-4', 2 from moved
      """,
  ),
  (
    "order_is_never_deleted",
    """
      with gone as (delete from purchase_order where id = 3 returning *)
      insert into purchase_order (id, supplier_id, reference, placed_by) select 3, 1, 'PO-4', 2 from gone
      """,
  ),
  (
    "line_keeps_its_id",
    """
      with moved as (update line set id = 99 where id = 2 returning *)
      insert into line select 2, order_id, supplier_id, description, quantity, 1, 1 from moved
      """,
  ),
  (
    "line_is_never_deleted",
    """
      with gone as (delete from line where id = 2 returning *)
      insert into line select 2, order_id, supplier_id, description, quantity, 1, 1 from gone
      """,
  ),
  (
    "used_tire_is_never_deleted",
    """
      with gone as (delete from tire where id = 1 returning *)
      insert into tire select 1, 3, supplier_id, serial, delivered_at from gone
      """,
  ),
]

fn set_up_spending() -> Mine {
  mine = set_up()
  expect mine.place_order("PO-3", credit_used_cents: 500).status() == 201
  _ = (mine.shop.delete("/fittings/3"), mine.fit(3, 3, 1, hour(0), 0))
  _ = scenes.add_supplier("rival")
  mine
}

test "the database refuses to move spent credit, change a price or take a settled line's tire" {
  (rule, statement) = each(row_swaps)
  with_server(() => {
    _ = set_up_spending()
    expect outcome_of(statement).is_refused_by(rule)
  })
}

// Each table of a supplier's business, with the columns that a copy of a row takes.
const business: List<(Sql, Sql)> = [
  ("amendment", "*"),
  ("credit", "*"),
  ("failure", "id, tire_id, supplier_id, reported_cause, report, reported_by"),
  ("fitting", "*"),
  ("inspection", "*"),
  ("line", "*"),
  ("purchase_order", "*"),
  ("tire", "*"),
]

// Otherwise the new row would take over the old one's tires, hours or credits, on other terms.
test "no order, or row that's in use under one, can give up its id to a new row" {
  (is_deleted, (rows, columns)) = (each(true, false), each(business))
  vacate: Sql = if is_deleted { "delete from {rows}" } else { "update {rows} set id = -id" }
  with_server(() => {
    mine = set_up_spending()
    _ = (mine.set_depths(3), mine.deliver(3, ["a4"]), mine.inspect(4, hour(0), 90))
    _ = mine.agree(mine.report(4, :wear, 90).int_at("id"))
    ids = test_db.rows("select id from {rows} order by id")
    expect not ids.is_empty()
    for id in ids {
      outcome = outcome_of("""
        with gone as ({vacate} where id::text = {id[0]} returning *)
        insert into {rows} select {columns} from jsonb_populate_record(null::public.{rows},
          (select to_jsonb(gone) || jsonb_build_object('id', abs(id), 'reference', 'a', 'serial', 'A')
            from gone))
        """)

      // A mistake in the statement would be refused too, but in other words.
      expect outcome.is_refused_by("broke the rule") or outcome.is_refused_by("violates")
    }
  })
}

test "each table that names a supplier is in that list, apart from the accounts" {
  with_server(() => {
    found = test_db.rows("""
      select table_name from information_schema.columns
      where column_name = 'supplier_id' and table_name <> 'account'
      """)
    expect found.size == business.size
  })
}

// ## Upgrading

// The steps of a build that didn't yet have this one. It's found by its statement, so it can't be a
// db_rules step, which shows none.
fn steps_before(step: db.Step) -> List<db.Step> {
  expect Migrations.steps.count(other => other.statement() == step.statement()) == 1
  at = Migrations.steps.find_where(other => other.statement() == step.statement())
    else panic("it's listed")
  copy Migrations.steps[..at]
}

fn first_release_steps() -> List<db.Step> {
  steps_before(add_credit_use)
    + [add_credit_use, order_spends_unused_credit, order_spends_no_more_later]
}

// These are the rows that the first release leaves for a settled line, a running tire and a second
// token for the first admin.
const first_release_rows: Sql = """
  update account set token_hash = sha256('spare') where id = 1;
  insert into supplier (name) values ('andes');
  insert into account (name, role) values ('arbiter', 'arbiter');
  insert into purchase_order (supplier_id, reference, placed_by) values (1, 'PO-1', 1);
  insert into line (order_id, supplier_id, description, quantity, unit_price_cents, guaranteed_hours)
    values (1, 1, 'a', 1, 100, 10), (1, 1, 'b', 1, 100, 10);
  insert into tire (line_id, supplier_id, serial, delivered_at)
    values (1, 1, 'A', '2023-01-01Z'), (2, 1, 'B', '2023-01-01Z');
  insert into truck (name, positions) values ('T1', 6);
  {new_fitting} (1, '2023-01-01Z', 0, 2, 1, 1);
  insert into reading (fitting_id, truck_id, at, meter)
    values (1, 1, '2023-01-01Z', 0), (null, 1, '2023-01-02Z', 7);
  insert into failure (tire_id, supplier_id, reported_cause, report, reported_by)
    values (1, 1, 'defect', 'a', 1);
  update failure set decided_cause = 'defect', decided_by = 2;
  {new_credit} values (1, 1, 1, 'final', 100);
  update line set settled_at = now(), settled_credit_cents = 100 where id = 1;
  insert into purchase_order (supplier_id, reference, placed_by, credit_used_cents)
    values (1, 'PO-2', 1, 60);
  insert into line (order_id, supplier_id, description, quantity, unit_price_cents, guaranteed_hours)
    values (2, 1, 'c', 1, 60, 10)
  """

test "the later rules can be added to a database that's in use" {
  test_db.run(
    main.main,
    first_release_steps(),
    autostart: false,
    inserts: [first_release_rows],
    () => {
      // On the simulated network, the migrations take longer than `autostart` waits.
      scenarios.start([])
      expect scenarios.becomes_true(1m, () => scenes.admin().get("/healthz").end is :status(200))
      lines = scenes.admin().get("/lines")
      expect lines.int_at("items.0.settled_credit_cents") == 100
      expect lines.int_at("items.1.totals.achieved_hours") == 7
      expect not lines.contains("_mm") and lines.int_at("items.0.totals.waived_hours") == 0
      expect lines.int_at("items.0.forecast.credit_cents") == 100
      expect scenes.admin().get("/amendments").int_at("items.size") == 0
      expect outcome_of("delete from reading").is_refused_by("fitting_meters_are_readings")
      expect scenes.with_token("spare", "spare").get("/lines").status() == 401
    },
  )
}

// Tire 1 has failed on line 1 with no hours, since its only fitting was deleted.
const rows_before_moves: Sql = """
  insert into supplier (name) values ('andes');
  insert into account (name, role) values ('shop', 'shop');
  insert into purchase_order (supplier_id, reference, placed_by) values (1, 'PO-1', 1);
  insert into line (order_id, supplier_id, description, quantity, unit_price_cents, guaranteed_hours)
    values (1, 1, 'a', 1, 100, 10), (1, 1, 'b', 1, 70, 10);
  insert into tire (line_id, supplier_id, serial, delivered_at) values (1, 1, 'A', '2023-01-01Z');
  insert into truck (name, positions) values ('T1', 6);
  insert into amendment (kind, tire_id, line_id, supplier_id, serial, amended_by,
      fitting_id, truck_id, position, fitted_at, old_fitted_meter, old_hours)
    values ('deleted', 1, 1, 1, 'A', 2, 1, 1, 1, '2023-01-01Z', 0, 7);
  insert into failure (tire_id, supplier_id, reported_cause, report, reported_by)
    values (1, 1, 'defect', 'a', 2)
  """

test "a database from before moves keeps its entries and figures, and its tires can be moved" {
  test_db.run(main.main, steps_before(add_moves), inserts: [rows_before_moves], () => {
    arbiter = scenes.add_account("arbiter", :arbiter)
    listed = arbiter.get("/amendments?line_id=1")
    expect listed.int_at("items.0.before.hours") == 7 and not listed.contains("from_line_id")
    expect arbiter.get("/lines/1").int_at("totals.credit_cents") == 100
    expect scenes.move_tire(arbiter, 1, 2).status() == 200
    expect arbiter.get("/lines/2").int_at("totals.credit_cents") == 70
  })
}

// Each sort of name is there twice. Line 1 has room for 98 more cents of credit.
const rows_with_repeats: Sql = """
  insert into supplier (name) values ('Straße'), ('STRASSE');
  insert into truck (name, positions) values ('Straße', 6), ('STRASSE', 6);
  insert into purchase_order (supplier_id, reference, placed_by)
    values (1, 'PO-1' || chr(29), 1), (1, chr(2) || 'PO-1', 1);
  insert into line (order_id, supplier_id, description, quantity, unit_price_cents, guaranteed_hours)
    values (1, 1, 'a', 1, 100, 10);
  insert into tire (line_id, supplier_id, serial, delivered_at) values (1, 1, 'A', '2023-01-01Z');
  insert into failure (tire_id, supplier_id, reported_cause, report, reported_by)
    values (1, 1, 'defect', 'a', 1);
  insert into credit (line_id, supplier_id, kind, cents, reference, issued_by)
    values (1, 1, 'interim', 1, 'CN-1', 1), (1, 1, 'interim', 1, 'CN-1' || chr(29), 1)
  """

test "a database that has a name twice keeps both, and refuses a third" {
  test_db.run(main.main, steps_before(create_case_fold), inserts: [rows_with_repeats], () => {
    mine = Mine { ..add_mine(), supplier: scenes.add_account("sam", :supplier, 1) }
    for (path, field, names) in [
      ("/suppliers", "name", ["Straße", "STRASSE"]),
      ("/trucks", "name", ["Straße", "STRASSE"]),
      ("/orders", "reference", ["PO-1\u{1d}", "\u{2}PO-1"]),
      ("/credits", "reference", ["CN-1", "CN-1\u{1d}"]),
    ] {
      for i, name in names {
        expect mine.buyer.get(path).text_at("items.{i}.{field}") == name
      }
    }

    for name in [`{"name":"strasse"}`, `{"name":"STRAẞE"}`, `{"name":"Straſſe"}`] {
      expect scenes.admin().post("/suppliers", name).text_at("code") == "name_taken"
      expect mine.shop.post("/trucks", name).text_at("code") == "name_taken"
    }

    expect mine.place_order("po-1").text_at("code") == "reference_taken"
    for reference in ["cn-1", "CN-\u{1d}1"] {
      expect mine.credit(1, 1, reference).text_at("code") == "reference_taken"
    }

    expect mine.credit(1, 1, "CN-2").status() == 201
    expect mine.buyer.get("/lines/1").int_at("interim_cents") == 3
  })
}
