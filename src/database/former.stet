// Nothing in this file is in force. Later steps dropped these rules and replaced this function, but
// every database still has to run them in their turn.
part of database

// ## Before an arbiter could amend hours

// Replaced by `retired_tire_gains_by_amendment`.
const former_retired_tire_gains_no_fitting = db_rules.on_insert(
  "retired_tire_gains_no_fitting",
  "fitting",
  "not exists (select 1 from failure where failure.tire_id = new.tire_id)",
)

// Replaced by `retired_tire_loses_by_amendment`.
const former_retired_tire_loses_no_fitting = db_rules.on_delete(
  "retired_tire_loses_no_fitting",
  "fitting",
  "not exists (select 1 from failure where failure.tire_id = old.tire_id)",
)

// This and the next were replaced by `fitting_keeps_its_place` and `rewritten_meter_is_on_record`.
const former_retired_tire_changes_no_fitting = db_rules.on_update(
  "retired_tire_changes_no_fitting",
  "fitting",
  "not exists (select 1 from failure where failure.tire_id = old.tire_id)",
)

const former_fitting_only_gains_a_removal = db_rules.on_update(
  "fitting_only_gains_a_removal",
  "fitting",
  """
    old.removed_at is null
      and (new.tire_id, new.truck_id, new.position, new.fitted_at, new.fitted_meter)
        = (old.tire_id, old.truck_id, old.position, old.fitted_at, old.fitted_meter)
    """,
)

// Replaced by `reading_changes_only_its_meter`.
const former_reading_never_changes = db_rules.on_update("reading_never_changes", "reading", "false")

// ## Before unused tread waived hours

// Replaced by `credit_due_waives_unused_tread`.
const former_credit_due = db.step(
  "create_credit_due",
  """
    create function credit_due(of_line bigint) returns numeric language sql stable as $$
      with life as materialized (
        select failure.id is not null as is_retired, (
          select coalesce(sum(coalesce(removed_meter,
            (select max(meter) from reading where reading.truck_id = fitting.truck_id)
          ) - fitted_meter), 0)
          from fitting where fitting.tire_id = tire.id) as hours
        from tire left join failure on failure.tire_id = tire.id
        where tire.line_id = of_line
          and coalesce(decided_cause, reported_cause) is distinct from 'accident')
      select div(2 * shortfall_hours * unit_price_cents + guaranteed_hours, 2 * guaranteed_hours)
      from line, lateral (
        select greatest(sum(guaranteed_hours - hours), 0) as shortfall_hours
        from life where is_retired or hours > guaranteed_hours) total
      where line.id = of_line
    $$
    """,
)

// ## Before a tire could move

// Replaced by `tire_changes_only_its_line`.
const former_tire_never_changes = db_rules.on_update("tire_never_changes", "tire", "false")

// Replaced by `entry_is_made_by_its_role`.
const former_amendment_is_made_by_its_role = db_rules.on_insert(
  "amendment_is_made_by_its_role",
  "amendment",
  """
    exists (select 1 from account where account.id = new.amended_by
      and account.role = case when new.kind = 'deleted' then 'shop' else 'arbiter' end)
    """,
)

// Replaced by `entry_shows_its_outcome`.
const former_amendment_shows_its_outcome = db_rules.on_insert(
  "amendment_shows_its_outcome",
  "amendment",
  """
    case when new.kind in ('deleted', 'voided')
      then not exists (select 1 from fitting where fitting.id = new.fitting_id)
      else exists (select 1 from fitting where fitting.id = new.fitting_id
        and (tire_id, truck_id, position, fitted_at, fitted_meter, removed_at, removed_meter)
          is not distinct from (new.tire_id, new.truck_id, new.position,
            new.fitted_at, new.new_fitted_meter, new.removed_at, new.new_removed_meter))
    end
    """,
)
