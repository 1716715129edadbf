// The `fitting` table.
part of database

// A range of one number stands for equality, which GiST only has with an extension.
const create_fitting = db.step(
  "create_fitting",
  """
    create table fitting (
      id bigserial primary key,
      tire_id bigint not null,
      supplier_id bigint not null,
      truck_id bigint not null references truck,
      position bigint not null,
      fitted_at timestamptz not null,
      fitted_meter bigint not null,
      removed_at timestamptz check (removed_at > fitted_at),
      removed_meter bigint check (removed_meter >= fitted_meter),
      check ((removed_at is null) = (removed_meter is null)),
      foreign key (supplier_id, tire_id) references tire (supplier_id, id),
      constraint tire_is_in_one_place exclude using gist (
        int8range(tire_id, tire_id, '[]') with &&,
        tstzrange(fitted_at, removed_at) with &&),
      constraint position_holds_one_tire exclude using gist (
        int8range(truck_id, truck_id, '[]') with &&,
        int8range(position, position, '[]') with &&,
        tstzrange(fitted_at, removed_at) with &&));
    create index fitting_by_tire on fitting (tire_id);
    create index fitting_by_position on fitting (truck_id, position);
    alter table reading add column fitting_id bigint references fitting on delete cascade;
    create index reading_by_fitting on reading (fitting_id) where fitting_id is not null
    """,
)

// ## Hours

// The rules about meters are checked as a reading is written, and they only cover a fitting if its
// two ends are readings. With this, a tire's hours are hours that its truck worked.
const fitting_meters_are_readings = db_rules.always(
  "fitting_meters_are_readings",
  "fitting",
  """
    exists (select 1 from reading where reading.fitting_id = fitting.id
      and (reading.truck_id, reading.at, reading.meter)
        = (fitting.truck_id, fitting.fitted_at, fitting.fitted_meter))
    and (removed_at is null or exists (select 1 from reading where reading.fitting_id = fitting.id
      and (reading.truck_id, reading.at, reading.meter)
        = (fitting.truck_id, fitting.removed_at, fitting.removed_meter)))
    """,
)

const fitting_follows_delivery = db_rules.always(
  "fitting_follows_delivery",
  "fitting",
  "fitted_at >= (select delivered_at from tire where tire.id = fitting.tire_id)",
)

const fitting_keeps_its_place = db_rules.on_update(
  "fitting_keeps_its_place",
  "fitting",
  """
    (new.id, new.tire_id, new.truck_id, new.position, new.fitted_at)
      = (old.id, old.tire_id, old.truck_id, old.position, old.fitted_at)
      and (old.removed_at is null or new.removed_at = old.removed_at)
    """,
)

// ## Changes that need an entry
// amendments.stet says who may make an entry, and that it has to be true.

const lost_fitting_is_on_record = db_rules.on_delete(
  "lost_fitting_is_on_record",
  "fitting",
  """
    exists (select 1 from amendment where amendment.fitting_id = old.id
      and kind in ('deleted', 'voided')
      and (tire_id, truck_id, position, fitted_at, old_fitted_meter, removed_at, old_removed_meter)
        is not distinct from (old.tire_id, old.truck_id, old.position,
          old.fitted_at, old.fitted_meter, old.removed_at, old.removed_meter))
    """,
)

// Otherwise its entry could be used for a second deletion.
const lost_fitting_never_returns = db_rules.on_insert(
  "lost_fitting_never_returns",
  "fitting",
  """
    not exists (select 1 from amendment where amendment.fitting_id = new.id
      and kind in ('deleted', 'voided'))
    """,
)

// A running fitting may gain its removal. Any other change needs an entry, and only the latest
// counts, or an old one would cover going back to its meters.
const rewritten_meter_is_on_record = db_rules.on_update(
  "rewritten_meter_is_on_record",
  "fitting",
  """
    old.removed_at is null and new.fitted_meter = old.fitted_meter
      or (select (kind, old_fitted_meter, old_removed_meter, new_fitted_meter, new_removed_meter)
          is not distinct from
            ('corrected', old.fitted_meter, old.removed_meter, new.fitted_meter, new.removed_meter)
        from amendment where amendment.fitting_id = new.id order by amendment.id desc limit 1)
    """,
)

// With `rewritten_meter_is_on_record` and `retired_tire_is_off_its_truck`, these two keep a retired
// tire's hours from changing, except by an arbiter's entry.
const retired_tire_gains_by_amendment = db_rules.on_insert(
  "retired_tire_gains_by_amendment",
  "fitting",
  """
    not exists (select 1 from failure where failure.tire_id = new.tire_id)
      or new.removed_at is not null and exists (select 1 from amendment
        where amendment.tire_id = new.tire_id and fitting_id = new.id and kind = 'added')
    """,
)

const retired_tire_loses_by_amendment = db_rules.on_delete(
  "retired_tire_loses_by_amendment",
  "fitting",
  """
    not exists (select 1 from failure where failure.tire_id = old.tire_id)
      or exists (select 1 from amendment
        where amendment.tire_id = old.tire_id and fitting_id = old.id and kind = 'voided')
    """,
)
