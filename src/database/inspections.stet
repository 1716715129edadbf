// The `inspection` table.
part of database

const create_inspection = db.step(
  "create_inspection",
  """
    create table inspection (
      id bigserial primary key,
      tire_id bigint not null,
      supplier_id bigint not null,
      at timestamptz not null,
      tread_mm bigint not null check (tread_mm >= 0),
      constraint one_inspection_at_a_time unique (tire_id, at),
      foreign key (supplier_id, tire_id) references tire (supplier_id, id));
    create index inspection_by_supplier on inspection (supplier_id, id)
    """,
)

const inspection_fits_its_tire = db_rules.on_insert(
  "inspection_fits_its_tire",
  "inspection",
  """
    exists (select 1 from tire join line on line.id = tire.line_id where tire.id = new.tire_id
      and new.at >= tire.delivered_at and new.tread_mm <= line.new_mm)
    """,
)

const tread_never_grows = db_rules.on_insert(
  "tread_never_grows",
  "inspection",
  """
    not exists (select 1 from inspection other where other.tire_id = new.tire_id
      and (other.at < new.at and other.tread_mm < new.tread_mm
        or other.at > new.at and other.tread_mm > new.tread_mm))
    """,
  message: "By the tire's other inspections, its tread would have grown.",
)

const inspection_never_changes =
  db_rules.on_update("inspection_never_changes", "inspection", "false")

const retired_tire_gains_no_inspection = db_rules.on_insert(
  "retired_tire_gains_no_inspection",
  "inspection",
  "not exists (select 1 from failure where failure.tire_id = new.tire_id)",
)

const retired_tire_loses_no_inspection = db_rules.on_delete(
  "retired_tire_loses_no_inspection",
  "inspection",
  "not exists (select 1 from failure where failure.tire_id = old.tire_id)",
)
