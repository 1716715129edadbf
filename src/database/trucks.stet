// The `truck` and `reading` tables. A write to `reading` also has to keep
// `fitting_meters_are_readings` in fittings.stet, and names.stet keeps trucks' names unique.
part of database

// `create_fitting` gives a reading its `fitting_id`.
const create_truck = db.step(
  "create_truck",
  """
    create table truck (id bigserial primary key, name text not null, positions bigint not null);
    create unique index truck_name on truck (lower(name));
    create table reading (
      id bigserial primary key,
      truck_id bigint not null references truck,
      at timestamptz not null,
      meter bigint not null);
    create index reading_by_time on reading (truck_id, at, id);
    create index reading_by_meter on reading (truck_id, meter)
    """,
)

// ## Meters
// Each rule has a step for a reading that's added, and another for one that's corrected. Their
// conditions and messages are part of those steps, so they can't be edited.

const never_falls: Literal = """
  not exists (select 1 from reading other where other.truck_id = new.truck_id
    and (other.at <= new.at and other.meter > new.meter
      or other.at >= new.at and other.meter < new.meter))
  """

pub const ran_backward: Literal =
  "By the truck's other readings, its meter would have run backward."

const meter_never_falls =
  db_rules.on_insert("meter_never_falls", "reading", never_falls, message: ran_backward)

const corrected_meter_never_falls =
  db_rules.on_update("corrected_meter_never_falls", "reading", never_falls, message: ran_backward)

// A meter shows whole hours, so it may gain up to an hour more than has passed. Comparing
// only with the nearest readings would let those hours add up.
const keeps_to_the_clock: Literal = """
  not exists (select 1 from reading other where other.truck_id = new.truck_id
    and (abs(other.meter - new.meter) - 1) * interval '1 hour'
      >= greatest(other.at - new.at, new.at - other.at))
  """

const ran_too_fast: Literal =
  "By the truck's other readings, its meter would have run faster than the clock."

const meter_keeps_to_the_clock = db_rules.on_insert(
  "meter_keeps_to_the_clock",
  "reading",
  keeps_to_the_clock,
  message: ran_too_fast,
)

const corrected_meter_keeps_to_the_clock = db_rules.on_update(
  "corrected_meter_keeps_to_the_clock",
  "reading",
  keeps_to_the_clock,
  message: ran_too_fast,
)

const reading_changes_only_its_meter = db_rules.on_update(
  "reading_changes_only_its_meter",
  "reading",
  """
    (new.id, new.truck_id, new.at, new.fitting_id)
      is not distinct from (old.id, old.truck_id, old.at, old.fitting_id)
    """,
)
