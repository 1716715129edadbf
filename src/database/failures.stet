// The `failure` table. A tire is retired for as long as it has a row here.
part of database

const create_failure = db.step(
  "create_failure",
  """
    create table failure (
      id bigserial primary key,
      tire_id bigint not null unique,
      supplier_id bigint not null,
      reported_cause text not null,
      report text not null,
      reported_by bigint not null references account,
      reported_at timestamptz not null default now(),
      foreign key (supplier_id, tire_id) references tire (supplier_id, id));
    create index failure_by_supplier on failure (supplier_id, id)
    """,
)

const add_verdict = db.step(
  "add_verdict",
  """
    alter table failure
      add column disputed_cause text,
      add column dispute text,
      add column disputed_by bigint references account,
      add column disputed_at timestamptz,
      add column decided_cause text,
      add column ruling text,
      add column decided_by bigint references account,
      add column decided_at timestamptz,
      add column status text not null generated always as (case
        when decided_cause is not null then 'decided'
        when disputed_cause is not null then 'disputed'
        else 'reported' end) stored;
    create index failure_by_status on failure (status, id)
    """,
)

const add_disputed_hours = db.step(
  "add_disputed_hours",
  """
    alter table failure add column disputed_hours bigint,
      add constraint hours_are_part_of_a_dispute
        check (disputed_hours is null or disputed_hours >= 0 and disputed_cause is not null)
    """,
)

const add_failure_depths = db.step(
  "add_failure_depths",
  """
    alter table failure
      add column reported_tread_mm bigint check (reported_tread_mm >= 0),
      add column disputed_tread_mm bigint check (disputed_tread_mm >= 0),
      add column decided_tread_mm bigint check (decided_tread_mm >= 0),
      add constraint depth_is_part_of_a_dispute check (
        disputed_tread_mm is null or disputed_cause is not null and reported_tread_mm is not null),
      add constraint depth_is_decided_with_its_cause check (
        (decided_tread_mm is not null) = (decided_cause is not null and reported_tread_mm is not null))
    """,
)

// ## Reports

// Otherwise a retired tire would go on earning hours.
const retired_tire_is_off_its_truck = db_rules.on_insert(
  "retired_tire_is_off_its_truck",
  "failure",
  "not exists (select 1 from fitting where fitting.tire_id = new.tire_id and removed_at is null)",
)

// The rules about answers look at updates, so a failure can't begin past them.
const failure_starts_unanswered =
  db_rules.on_insert("failure_starts_unanswered", "failure", "new.status = 'reported'")

const reported_depth_fits_its_tire = db_rules.on_insert(
  "reported_depth_fits_its_tire",
  "failure",
  """
    exists (select 1 from tire join line on line.id = tire.line_id where tire.id = new.tire_id
      and (new.reported_tread_mm is null and line.new_mm is null
        or new.reported_tread_mm <= line.new_mm))
    and not exists (select 1 from inspection where inspection.tire_id = new.tire_id
      and inspection.tread_mm < new.reported_tread_mm)
    """,
)

// ## Answers

const cause_is_agreed_or_ruled = db_rules.on_update(
  "cause_is_agreed_or_ruled",
  "failure",
  """
    new.decided_cause is null or exists (select 1 from account where account.id = new.decided_by
      and (account.role = 'arbiter'
        or account.supplier_id = new.supplier_id and new.decided_cause = old.reported_cause))
    """,
)

// A depth is decided along with its cause, so the rules about causes say who may agree to one, and
// keep it from changing.
const depth_is_agreed_or_ruled = db_rules.on_update(
  "depth_is_agreed_or_ruled",
  "failure",
  """
    new.decided_tread_mm is null or new.decided_tread_mm = new.reported_tread_mm
      or exists (select 1 from account where account.id = new.decided_by and account.role = 'arbiter')
    """,
)

const answered_depth_fits_its_line = db_rules.on_update(
  "answered_depth_fits_its_line",
  "failure",
  """
    not exists (select 1 from tire join line on line.id = tire.line_id where tire.id = new.tire_id
      and greatest(new.disputed_tread_mm, new.decided_tread_mm) > line.new_mm)
    """,
)

// ## What never changes

const decided_cause_is_final =
  db_rules.on_update("decided_cause_is_final", "failure", "old.decided_cause is null")

const answered_failure_stays =
  db_rules.on_delete("answered_failure_stays", "failure", "old.status = 'reported'")

// These three keep what a decision rests on from being rewritten.
const report_and_dispute_stand = db_rules.on_update(
  "report_and_dispute_stand",
  "failure",
  """
    new.tire_id = old.tire_id and new.reported_cause = old.reported_cause
      and (old.disputed_cause is null or new.disputed_cause = old.disputed_cause)
    """,
)

const disputed_hours_stand = db_rules.on_update(
  "disputed_hours_stand",
  "failure",
  "old.disputed_cause is null or new.disputed_hours is not distinct from old.disputed_hours",
)

const reported_and_disputed_depths_stand = db_rules.on_update(
  "reported_and_disputed_depths_stand",
  "failure",
  """
    new.reported_tread_mm is not distinct from old.reported_tread_mm
      and (old.disputed_cause is null
        or new.disputed_tread_mm is not distinct from old.disputed_tread_mm)
    """,
)
