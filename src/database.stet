// The tables, and the rules that the database keeps whichever route writes to it.
//
// To see what guards a table today, read its file in database/. Every step there is in force, apart
// from those in former.stet. This file only gives the order in which the steps run.
import error
import sql
import unicode
import server/db { Tx }
import server/db_rules
import server/idempotency_sql

part database/accounts
part database/amendments
part database/credits
part database/failures
part database/fittings
part database/former
part database/inspections
part database/lines
part database/names
part database/orders
part database/tires
part database/trucks

pub type Migrations {}

// At startup the server runs any of these that it hasn't run before. Never edit or reorder one that
// has run. To change a table, write a step in its file, and list it at the end. If that drops or
// replaces an earlier step, move the earlier one to former.stet.
pub Migrations is db.Schema {
  steps = [
    // Another app has another id, so neither starts on the other's database.
    db.app_id("17e7f64556be1794"),
    idempotency_sql.create_table,
    create_supplier,
    create_account,
    create_order,
    create_tire,
    line_is_not_overfilled,
    create_truck,
    meter_never_falls,
    meter_keeps_to_the_clock,
    create_fitting,
    create_failure,
    retired_tire_is_off_its_truck,
    former_retired_tire_gains_no_fitting,
    former_retired_tire_changes_no_fitting,
    former_retired_tire_loses_no_fitting,
    add_verdict,
    decided_cause_is_final,
    answered_failure_stays,
    cause_is_agreed_or_ruled,
    create_credit,
    credit_never_changes,
    credit_is_never_deleted,
    add_settlement,
    settled_line_is_final,
    line_settles_when_decided,
    settled_credits_add_up,
    add_credit_use,
    order_spends_unused_credit,
    order_spends_no_more_later,
    former_reading_never_changes,
    fitting_meters_are_readings,
    fitting_follows_delivery,
    former_fitting_only_gains_a_removal,
    former_credit_due,
    settlement_is_what_tires_give,
    interim_credits_fit_shortfall,
    failure_starts_unanswered,
    line_starts_open,
    report_and_dispute_stand,
    former_tire_never_changes,
    line_keeps_its_terms,
    credit_is_interim_or_final,
    final_credit_settles_its_line,
    order_uses_no_more_than_it_costs,
    order_returns_only_unneeded_credit,
    first_admin_has_no_stored_token,
    order_is_never_deleted,
    line_is_never_deleted,
    line_keeps_its_id,
    used_tire_is_never_deleted,
    order_keeps_its_id_and_supplier,
    create_amendment,
    amendment_never_changes,
    amendment_is_never_deleted,
    amendment_names_its_tire,
    former_amendment_is_made_by_its_role,
    lost_fitting_is_on_record,
    former_amendment_shows_its_outcome,
    lost_fitting_never_returns,
    add_disputed_hours,
    disputed_hours_stand,
    amended_line_is_open,
    retired_tire_gains_by_amendment,
    retired_tire_loses_by_amendment,
    db_rules.drop("retired_tire_gains_no_fitting"),
    db_rules.drop("retired_tire_loses_no_fitting"),
    corrected_meter_never_falls,
    corrected_meter_keeps_to_the_clock,
    reading_changes_only_its_meter,
    fitting_keeps_its_place,
    rewritten_meter_is_on_record,
    db_rules.drop("reading_never_changes"),
    db_rules.drop("retired_tire_changes_no_fitting"),
    db_rules.drop("fitting_only_gains_a_removal"),
    add_line_depths,
    create_inspection,
    tread_never_grows,
    inspection_fits_its_tire,
    inspection_never_changes,
    retired_tire_gains_no_inspection,
    retired_tire_loses_no_inspection,
    inspected_tire_is_never_deleted,
    inspected_line_keeps_its_depths,
    add_failure_depths,
    reported_depth_fits_its_tire,
    answered_depth_fits_its_line,
    reported_and_disputed_depths_stand,
    depth_is_agreed_or_ruled,
    reported_line_keeps_its_depths,
    credit_due_waives_unused_tread,
    add_moves,
    entry_is_made_by_its_role,
    entry_shows_its_outcome,
    db_rules.drop("amendment_is_made_by_its_role"),
    db_rules.drop("amendment_shows_its_outcome"),
    move_starts_where_its_tire_is,
    moved_tire_is_on_record,
    moved_tire_leaves_an_open_line,
    tire_changes_only_its_line,
    db_rules.drop("tire_never_changes"),
    retired_tire_moves_by_an_arbiter,
    moved_depths_fit_their_line,
    create_case_fold,
    fill_case_fold,
    create_name_key,
    create_taken_name,
    take_supplier_names,
    take_truck_names,
    take_order_references,
    take_credit_references,
  ]
}
