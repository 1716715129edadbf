// No route should be able to break the database's rules, so these tests send it bad writes
// directly.
import keys
import sql
import server/db
import server/scenarios
import server/test_db
import ./scenes { Mine, add_mine, hour, with_server }

with scenarios
with Keys, keys.KeyChecks = scenes.test_keys()

// Line 1 is settled, with tire 1, fitting 1 and failure 1. Line 2 has tire 2, whose failure 2 is
// disputed, and tire 3, which is at position 1 of truck 3. Accounts 3 and 5 are the shop's and the
// supplier's.
fn set_up() -> Mine {
  mine = add_mine()
  _ = (mine.agree(mine.wear_out(mine.order(1), "a1", 1_000, :defect)), mine.settle(1))
  _ = mine.dispute(mine.wear_out(mine.order(2, "PO-2"), "a2", 1_000, :defect), :accident)
  _ = mine.deliver(2, ["a3"])
  _ = mine.fit(3, mine.add_truck("T3"), 1, hour(0), 0)
  mine
}

const new_fitting: Sql =
  "insert into fitting (supplier_id, fitted_at, fitted_meter, tire_id, truck_id, position) values"

const bad_writes: List<(Text, Sql)> = [
  ("tire_is_in_one_place", "{new_fitting} (1, now(), 0, 3, 1, 2)"),
  ("position_holds_one_tire", "{new_fitting} (1, now(), 0, 2, 3, 1)"),
  ("retired_tire_gains_no_fitting", "{new_fitting} (1, now(), 0, 1, 1, 2)"),
  ("retired_tire_changes_no_fitting", "update fitting set removed_meter = 5 where id = 1"),
  ("retired_tire_loses_no_fitting", "delete from fitting where id = 1"),
  (
    "retired_tire_is_off_its_truck",
    "insert into failure (tire_id, supplier_id, reported_cause, report, reported_by) values (3, 1, 'wear', '', 3)",
  ),
  ("decided_cause_is_final", "update failure set report = 'changed' where id = 1"),
  ("answered_failure_stays", "delete from failure where id = 2"),
  (
    "cause_is_agreed_or_ruled",
    "update failure set decided_cause = 'defect', decided_by = 3 where id = 2",
  ),
  (
    "cause_is_agreed_or_ruled",
    "update failure set decided_cause = 'accident', decided_by = 5 where id = 2",
  ),
  ("line_is_not_overfilled", "update line set quantity = 1 where id = 2"),
  (
    "line_settles_when_decided",
    "update line set settled_at = now(), settled_credit_cents = 0 where id = 2",
  ),
  (
    "settled_line_is_final",
    "update line set settled_at = null, settled_credit_cents = null where id = 1",
  ),
  (
    "settled_credits_add_up",
    "insert into credit (line_id, supplier_id, kind, cents, issued_by) values (1, 1, 'interim', 1, 5)",
  ),
  (
    "one_final_credit",
    "insert into credit (line_id, supplier_id, kind, cents, issued_by) values (1, 1, 'final', 0, 5)",
  ),
  ("credit_never_changes", "update credit set reference = 'changed'"),
  ("credit_is_never_deleted", "delete from credit"),
  (
    "order_spends_unused_credit",
    "insert into purchase_order (supplier_id, reference, placed_by, credit_used_cents) values (1, 'a', 2, 4000001)",
  ),
  ("order_spends_no_more_later", "update purchase_order set credit_used_cents = 1"),
]

fn refusal_of(statement: Sql) -> Text {
  with db.Pool = db.new_pool(), db.Db = test_db.of_scene() {
    _ = db.execute(db.unchecked(statement)) catch e { return "{e.detail()}" }
  }

  "it was saved"
}

fn expect_refusals(writes: [(Text, Sql)]) {
  for (rule, statement) in writes { expect refusal_of(statement).contains(rule) }
}

test "the database refuses a write that would break a rule" {
  with_server(() => {
    _ = set_up()
    expect_refusals(bad_writes)
  })
}

// ## Hours

// Fits tire 4 to truck 3 at the start of 2024, with the meter at 50. The rest of the statement
// gives the truck, the time and the meter of the fitting's reading.
const fit_and_read: Sql = """
  with added as ({new_fitting} (1, '2024-01-01Z', 50, 4, 3, 2) returning id)
  insert into reading (fitting_id, truck_id, at, meter) select (select id from added),
  """

// Removes tire 3 in the same way.
const remove_and_read: Sql = """
  with removed as (update fitting set removed_at = '2024-01-01Z', removed_meter = 50 where id = 3)
  insert into reading (fitting_id, truck_id, at, meter) select 3,
  """

const unearned_hours: List<(Text, Sql)> = [
  ("fitting_meters_are_readings", "{new_fitting} (1, '2024-01-01Z', 50, 4, 3, 2)"),
  ("fitting_meters_are_readings", "{fit_and_read} 4, '2024-01-01Z', 50"),
  ("fitting_meters_are_readings", "{fit_and_read} 3, '2024-01-02Z', 50"),
  ("fitting_meters_are_readings", "{fit_and_read} 3, '2024-01-01Z', 51"),
  ("fitting_meters_are_readings", "{remove_and_read} 4, '2024-01-01Z', 50"),
  ("fitting_meters_are_readings", "{remove_and_read} 3, '2024-01-02Z', 50"),
  ("fitting_meters_are_readings", "{remove_and_read} 3, '2024-01-01Z', 49"),
  ("fitting_meters_are_readings", "delete from reading where fitting_id = 3"),
  ("fitting_meters_are_readings", "delete from reading where fitting_id = 1 and meter > 0"),
  ("reading_never_changes", "update reading set meter = 9000 where truck_id = 4"),
  ("fitting_follows_delivery", "update tire set delivered_at = '2023-01-02Z' where id = 3"),
  (
    "fitting_follows_delivery",
    """
      with added as ({new_fitting} (1, '2022-12-31Z', 0, 4, 3, 2) returning id)
      insert into reading (fitting_id, truck_id, at, meter) select id, 3, '2022-12-31Z', 0 from added
      """,
  ),
  ("fitting_only_gains_a_removal", "update fitting set tire_id = 4 where id = 3"),
]

// Tire 4 is in stock, and truck 4 has one reading.
fn set_up_spares() {
  mine = set_up()
  _ = mine.deliver(mine.order(1, "PO-3"), ["a4"])
  _ = mine.read_meter(mine.add_truck("T4"), hour(0), 0)
}

test "the database refuses hours that aren't on a truck's meter, or come before delivery" {
  with_server(() => {
    set_up_spares()
    expect_refusals(unearned_hours)

    expect refusal_of("{fit_and_read} 3, '2024-01-01Z', 50") == "it was saved"
    expect refusal_of("{remove_and_read} 3, '2024-01-01Z', 50") == "it was saved"
    expect_refusals([
      (
        "fitting_only_gains_a_removal",
        "update fitting set removed_at = null, removed_meter = null where id = 3",
      ),
    ])
  })
}
