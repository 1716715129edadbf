// The tables, and the rules that the database keeps whichever route writes to it.
import error
import sql
import unicode
import server/db { Tx }
import server/db_rules
import server/idempotency_sql

part database/accounts
part database/credits
part database/fittings
part database/former
part database/lines
part database/names
part database/orders
part database/tires
part database/trucks

pub type Migrations {}

// At startup the server runs any of these that it hasn't run before. To change a table, add a step
// at the end, and never edit one that has run.
pub Migrations is db.Schema {
  steps = [
    // Another app has another id, so neither starts on the other's database.
    db.app_id("17e7f64556be1794"),
    idempotency_sql.create_table,
    create_supplier,
    create_account,
    create_order,
    create_tire,
    line_is_not_overfilled,
    create_truck,
    meter_never_falls,
    meter_keeps_to_the_clock,
    create_fitting,
    db.step(
      "create_failure",
      """
        create table failure (
          id bigserial primary key,
          tire_id bigint not null unique,
          supplier_id bigint not null,
          reported_cause text not null,
          report text not null,
          reported_by bigint not null references account,
          reported_at timestamptz not null default now(),
          foreign key (supplier_id, tire_id) references tire (supplier_id, id));
        create index failure_by_supplier on failure (supplier_id, id)
        """,
    ),
    // Otherwise a retired tire would go on earning hours.
    db_rules.on_insert(
      "retired_tire_is_off_its_truck",
      "failure",
      "not exists (select 1 from fitting where fitting.tire_id = new.tire_id and removed_at is null)",
    ),
    former_retired_tire_gains_no_fitting,
    former_retired_tire_changes_no_fitting,
    former_retired_tire_loses_no_fitting,
    db.step(
      "add_verdict",
      """
        alter table failure
          add column disputed_cause text,
          add column dispute text,
          add column disputed_by bigint references account,
          add column disputed_at timestamptz,
          add column decided_cause text,
          add column ruling text,
          add column decided_by bigint references account,
          add column decided_at timestamptz,
          add column status text not null generated always as (case
            when decided_cause is not null then 'decided'
            when disputed_cause is not null then 'disputed'
            else 'reported' end) stored;
        create index failure_by_status on failure (status, id)
        """,
    ),
    db_rules.on_update("decided_cause_is_final", "failure", "old.decided_cause is null"),
    db_rules.on_delete("answered_failure_stays", "failure", "old.status = 'reported'"),
    db_rules.on_update(
      "cause_is_agreed_or_ruled",
      "failure",
      """
        new.decided_cause is null or exists (select 1 from account where account.id = new.decided_by
          and (account.role = 'arbiter'
            or account.supplier_id = new.supplier_id and new.decided_cause = old.reported_cause))
        """,
    ),
    create_credit,
    credit_never_changes,
    credit_is_never_deleted,
    add_settlement,
    settled_line_is_final,
    line_settles_when_decided,
    settled_credits_add_up,
    add_credit_use,
    order_spends_unused_credit,
    order_spends_no_more_later,
    former_reading_never_changes,
    fitting_meters_are_readings,
    fitting_follows_delivery,
    former_fitting_only_gains_a_removal,
    former_credit_due,
    settlement_is_what_tires_give,
    interim_credits_fit_shortfall,
    // The rules about verdicts and settlements look at updates, so a row can't begin past them.
    db_rules.on_insert("failure_starts_unanswered", "failure", "new.status = 'reported'"),
    line_starts_open,
    // Nor can what they rest on be rewritten.
    db_rules.on_update(
      "report_and_dispute_stand",
      "failure",
      """
        new.tire_id = old.tire_id and new.reported_cause = old.reported_cause
          and (old.disputed_cause is null or new.disputed_cause = old.disputed_cause)
        """,
    ),
    former_tire_never_changes,
    line_keeps_its_terms,
    credit_is_interim_or_final,
    final_credit_settles_its_line,
    order_uses_no_more_than_it_costs,
    order_returns_only_unneeded_credit,
    first_admin_has_no_stored_token,
    order_is_never_deleted,
    line_is_never_deleted,
    line_keeps_its_id,
    used_tire_is_never_deleted,
    order_keeps_its_id_and_supplier,
    // An entry outlasts its fitting and its tire, so it copies from them and has no key to either.
    // The `old` columns are null if there was no fitting before, and the `new` if there's none
    // after.
    db.step(
      "create_amendment",
      """
        create table amendment (
          id bigserial primary key,
          kind text not null check (kind in ('deleted', 'voided', 'added', 'corrected')),
          tire_id bigint not null,
          line_id bigint not null,
          supplier_id bigint not null,
          serial text not null,
          fitting_id bigint not null,
          truck_id bigint not null references truck,
          position bigint not null,
          fitted_at timestamptz not null,
          removed_at timestamptz,
          old_fitted_meter bigint,
          old_removed_meter bigint,
          old_hours bigint,
          new_fitted_meter bigint,
          new_removed_meter bigint,
          new_hours bigint,
          amended_by bigint not null references account,
          amended_at timestamptz not null default now(),
          reason text,
          constraint amendment_fits_its_kind check (
            num_nonnulls(old_fitted_meter, old_hours) = case when kind = 'added' then 0 else 2 end
            and num_nonnulls(new_fitted_meter, new_hours)
              = case when kind in ('deleted', 'voided') then 0 else 2 end
            and (reason is null) = (kind = 'deleted')),
          foreign key (supplier_id, line_id) references line (supplier_id, id));
        create index amendment_by_supplier on amendment (supplier_id, id);
        create index amendment_by_line on amendment (line_id, id);
        create index amendment_by_serial on amendment (serial, id);
        create index amendment_by_fitting on amendment (fitting_id, id)
        """,
    ),
    db_rules.on_update("amendment_never_changes", "amendment", "false"),
    db_rules.on_delete("amendment_is_never_deleted", "amendment", "false"),
    // The line then settles which supplier reads it.
    db_rules.on_insert(
      "amendment_names_its_tire",
      "amendment",
      """
        exists (select 1 from tire where tire.id = new.tire_id
          and (tire.line_id, tire.serial) = (new.line_id, new.serial))
        """,
    ),
    former_amendment_is_made_by_its_role,
    lost_fitting_is_on_record,
    former_amendment_shows_its_outcome,
    lost_fitting_never_returns,
    db.step(
      "add_disputed_hours",
      """
        alter table failure add column disputed_hours bigint,
          add constraint hours_are_part_of_a_dispute
            check (disputed_hours is null or disputed_hours >= 0 and disputed_cause is not null)
        """,
    ),
    db_rules.on_update(
      "disputed_hours_stand",
      "failure",
      "old.disputed_cause is null or new.disputed_hours is not distinct from old.disputed_hours",
    ),
    // A retired tire's fittings only change with an arbiter's entry, so this keeps a settled line's
    // as they are. It writes the line, so that a settlement at any isolation level either sees the
    // change or conflicts with it. A db_rules step would take its turn too late for that.
    db.step(
      "amended_line_is_open",
      """
        create function check_line_is_open() returns trigger language plpgsql as $$ begin
          update line set quantity = quantity where id = new.line_id and settled_at is null;
          if not found then raise sqlstate '23R01' using constraint = 'amended_line_is_open'; end if;
          return null;
        end $$;
        create trigger amended_line_is_open after insert on amendment
          for each row when (new.kind <> 'deleted') execute function check_line_is_open()
        """,
    ),
    retired_tire_gains_by_amendment,
    retired_tire_loses_by_amendment,
    db_rules.drop("retired_tire_gains_no_fitting"),
    db_rules.drop("retired_tire_loses_no_fitting"),
    corrected_meter_never_falls,
    corrected_meter_keeps_to_the_clock,
    reading_changes_only_its_meter,
    fitting_keeps_its_place,
    rewritten_meter_is_on_record,
    db_rules.drop("reading_never_changes"),
    db_rules.drop("retired_tire_changes_no_fitting"),
    db_rules.drop("fitting_only_gains_a_removal"),
    add_line_depths,
    db.step(
      "create_inspection",
      """
        create table inspection (
          id bigserial primary key,
          tire_id bigint not null,
          supplier_id bigint not null,
          at timestamptz not null,
          tread_mm bigint not null check (tread_mm >= 0),
          constraint one_inspection_at_a_time unique (tire_id, at),
          foreign key (supplier_id, tire_id) references tire (supplier_id, id));
        create index inspection_by_supplier on inspection (supplier_id, id)
        """,
    ),
    db_rules.on_insert(
      "tread_never_grows",
      "inspection",
      """
        not exists (select 1 from inspection other where other.tire_id = new.tire_id
          and (other.at < new.at and other.tread_mm < new.tread_mm
            or other.at > new.at and other.tread_mm > new.tread_mm))
        """,
      message: "By the tire's other inspections, its tread would have grown.",
    ),
    db_rules.on_insert(
      "inspection_fits_its_tire",
      "inspection",
      """
        exists (select 1 from tire join line on line.id = tire.line_id where tire.id = new.tire_id
          and new.at >= tire.delivered_at and new.tread_mm <= line.new_mm)
        """,
    ),
    db_rules.on_update("inspection_never_changes", "inspection", "false"),
    db_rules.on_insert(
      "retired_tire_gains_no_inspection",
      "inspection",
      "not exists (select 1 from failure where failure.tire_id = new.tire_id)",
    ),
    db_rules.on_delete(
      "retired_tire_loses_no_inspection",
      "inspection",
      "not exists (select 1 from failure where failure.tire_id = old.tire_id)",
    ),
    inspected_tire_is_never_deleted,
    inspected_line_keeps_its_depths,
    db.step(
      "add_failure_depths",
      """
        alter table failure
          add column reported_tread_mm bigint check (reported_tread_mm >= 0),
          add column disputed_tread_mm bigint check (disputed_tread_mm >= 0),
          add column decided_tread_mm bigint check (decided_tread_mm >= 0),
          add constraint depth_is_part_of_a_dispute check (
            disputed_tread_mm is null or disputed_cause is not null and reported_tread_mm is not null),
          add constraint depth_is_decided_with_its_cause check (
            (decided_tread_mm is not null) = (decided_cause is not null and reported_tread_mm is not null))
        """,
    ),
    db_rules.on_insert(
      "reported_depth_fits_its_tire",
      "failure",
      """
        exists (select 1 from tire join line on line.id = tire.line_id where tire.id = new.tire_id
          and (new.reported_tread_mm is null and line.new_mm is null
            or new.reported_tread_mm <= line.new_mm))
        and not exists (select 1 from inspection where inspection.tire_id = new.tire_id
          and inspection.tread_mm < new.reported_tread_mm)
        """,
    ),
    db_rules.on_update(
      "answered_depth_fits_its_line",
      "failure",
      """
        not exists (select 1 from tire join line on line.id = tire.line_id where tire.id = new.tire_id
          and greatest(new.disputed_tread_mm, new.decided_tread_mm) > line.new_mm)
        """,
    ),
    db_rules.on_update(
      "reported_and_disputed_depths_stand",
      "failure",
      """
        new.reported_tread_mm is not distinct from old.reported_tread_mm
          and (old.disputed_cause is null
            or new.disputed_tread_mm is not distinct from old.disputed_tread_mm)
        """,
    ),
    // A depth is decided along with its cause, so the rules about causes say who may agree to one,
    // and keep it from changing.
    db_rules.on_update(
      "depth_is_agreed_or_ruled",
      "failure",
      """
        new.decided_tread_mm is null or new.decided_tread_mm = new.reported_tread_mm
          or exists (select 1 from account where account.id = new.decided_by and account.role = 'arbiter')
        """,
    ),
    reported_line_keeps_its_depths,
    credit_due_waives_unused_tread,
    // A move's entry has the line that the tire left, and no fitting.
    db.step(
      "add_moves",
      """
        alter table amendment
          add column from_line_id bigint,
          alter column fitting_id drop not null,
          alter column truck_id drop not null,
          alter column position drop not null,
          alter column fitted_at drop not null,
          drop constraint amendment_kind_check,
          add constraint amendment_kind_check
            check (kind in ('deleted', 'voided', 'added', 'corrected', 'moved')),
          drop constraint amendment_fits_its_kind,
          add constraint amendment_fits_its_kind check (
            num_nonnulls(fitting_id, truck_id, position, fitted_at)
              = case when kind = 'moved' then 0 else 4 end
            and num_nonnulls(old_fitted_meter, old_hours)
              = case when kind in ('added', 'moved') then 0 else 2 end
            and num_nonnulls(new_fitted_meter, new_hours)
              = case when kind in ('deleted', 'voided', 'moved') then 0 else 2 end
            and (reason is null) = (kind = 'deleted')
            and (from_line_id is not null) = (kind = 'moved') and from_line_id <> line_id),
          add foreign key (supplier_id, from_line_id) references line (supplier_id, id);
        create index amendment_by_from_line on amendment (from_line_id, id)
          where from_line_id is not null
        """,
    ),
    db_rules.on_insert(
      "entry_is_made_by_its_role",
      "amendment",
      """
        exists (select 1 from account where account.id = new.amended_by
          and (account.role = 'shop' and new.kind in ('deleted', 'moved')
            or account.role = 'arbiter' and new.kind <> 'deleted'))
        """,
    ),
    // A move's outcome is the tire's line, which `amendment_names_its_tire` checks.
    db_rules.on_insert(
      "entry_shows_its_outcome",
      "amendment",
      """
        case when new.kind = 'moved' then true
          when new.kind in ('deleted', 'voided')
          then not exists (select 1 from fitting where fitting.id = new.fitting_id)
          else exists (select 1 from fitting where fitting.id = new.fitting_id
            and (tire_id, truck_id, position, fitted_at, fitted_meter, removed_at, removed_meter)
              is not distinct from (new.tire_id, new.truck_id, new.position,
                new.fitted_at, new.new_fitted_meter, new.removed_at, new.new_removed_meter))
        end
        """,
    ),
    db_rules.drop("amendment_is_made_by_its_role"),
    db_rules.drop("amendment_shows_its_outcome"),
    // The rules about moves are plain triggers, since db_rules would slow every other write of the
    // tables that they read. A move's entry comes first, and takes the locks. The tire's holds off
    // a new inspection or report, and the lines' are in order, so opposite moves can't deadlock.
    db.step(
      "move_starts_where_its_tire_is",
      """
        create function check_move_start() returns trigger language plpgsql as $$ begin
          perform from tire where id = new.tire_id and line_id = new.from_line_id for update;
          if not found then
            raise sqlstate '23R01' using constraint = 'move_starts_where_its_tire_is';
          end if;
          perform from line where id in (new.from_line_id, new.line_id) order by id for no key update;
          return new;
        end $$;
        create trigger move_starts_where_its_tire_is before insert on amendment
          for each row when (new.kind = 'moved') execute function check_move_start()
        """,
    ),
    moved_tire_is_on_record,
    moved_tire_leaves_an_open_line,
    tire_changes_only_its_line,
    db_rules.drop("tire_never_changes"),
    db.step(
      "retired_tire_moves_by_an_arbiter",
      """
        create function check_mover() returns trigger language plpgsql as $$ begin
          if exists (select 1 from failure where tire_id = new.tire_id)
              and not exists (select 1 from account where id = new.amended_by and role = 'arbiter') then
            raise sqlstate '23R01' using constraint = 'retired_tire_moves_by_an_arbiter';
          end if;
          return null;
        end $$;
        create trigger retired_tire_moves_by_an_arbiter after insert on amendment
          for each row when (new.kind = 'moved') execute function check_mover()
        """,
    ),
    moved_depths_fit_their_line,
    create_case_fold,
    fill_case_fold,
    create_name_key,
    create_taken_name,
    take_supplier_names,
    take_truck_names,
    take_order_references,
    take_credit_references,
  ]
}
