// The `line` table, which `create_order` in orders.stet creates. A write to it also has to keep
// `order_uses_no_more_than_it_costs` there.
part of database

const add_settlement = db.step(
  "add_settlement",
  """
    alter table line
      add column settled_at timestamptz,
      add column settled_credit_cents bigint check (settled_credit_cents >= 0),
      add check ((settled_at is null) = (settled_credit_cents is null));
    create unique index one_final_credit on credit (line_id) where kind = 'final'
    """,
)

const add_line_depths = db.step(
  "add_line_depths",
  """
    alter table line add column new_mm bigint, add column worn_mm bigint,
      add constraint line_has_usable_tread check (
        (new_mm is null) = (worn_mm is null) and 0 <= worn_mm and worn_mm < new_mm and new_mm <= 200)
    """,
)

// ## Terms

// Without these two, a new line could take an old one's place, and get around the rules about
// updates.
const line_is_never_deleted = db_rules.on_delete("line_is_never_deleted", "line", "false")

const line_keeps_its_id = db_rules.on_update("line_keeps_its_id", "line", "new.id = old.id")

const line_keeps_its_terms = db_rules.on_update(
  "line_keeps_its_terms",
  "line",
  """
    new.quantity <= old.quantity and (new.order_id, new.unit_price_cents, new.guaranteed_hours)
      = (old.order_id, old.unit_price_cents, old.guaranteed_hours)
    """,
)

const line_is_not_overfilled = db_rules.always(
  "line_is_not_overfilled",
  "line",
  "quantity >= (select count(*) from tire where tire.line_id = line.id)",
)

// ## Depths

const inspected_line_keeps_its_depths = db_rules.on_update(
  "inspected_line_keeps_its_depths",
  "line",
  """
    (new.new_mm, new.worn_mm) is not distinct from (old.new_mm, old.worn_mm)
      or not exists (select 1 from tire join inspection on inspection.tire_id = tire.id
        where tire.line_id = new.id)
    """,
)

const reported_line_keeps_its_depths = db_rules.on_update(
  "reported_line_keeps_its_depths",
  "line",
  """
    (new.new_mm, new.worn_mm) is not distinct from (old.new_mm, old.worn_mm)
      or not exists (select 1 from tire join failure on failure.tire_id = tire.id
        where tire.line_id = new.id and failure.reported_tread_mm is not null)
    """,
)

// ## Settling

// The rules about settling look at updates, so a line can't begin past them.
const line_starts_open = db_rules.on_insert("line_starts_open", "line", "new.settled_at is null")

const line_settles_when_decided = db_rules.on_update(
  "line_settles_when_decided",
  "line",
  """
    new.settled_at is null or new.quantity = (
      select count(*) from tire join failure on failure.tire_id = tire.id
      where tire.line_id = new.id and failure.decided_cause is not null)
    """,
)

const settled_line_is_final =
  db_rules.on_update("settled_line_is_final", "line", "old.settled_at is null")

// This is a plain trigger. As a db_rules step, it would have every write of a fitting or a reading
// take turns, which cuts the shop's throughput to a third. A settlement needs no turn, since only
// an arbiter can change its tires, and that locks the line. It raises db_rules' code, so that the
// caller gets a 500 for the server's slip, and not a 400.
const settlement_is_what_tires_give = db.step(
  "settlement_is_what_tires_give",
  """
    create function check_settlement() returns trigger language plpgsql as $$ begin
      if new.settled_credit_cents is distinct from credit_due(new.id) then
        raise sqlstate '23R01' using constraint = 'settlement_is_what_tires_give';
      end if;
      return null;
    end $$;
    create constraint trigger settlement_is_what_tires_give after insert or update on line
      initially deferred for each row when (new.settled_at is not null)
      execute function check_settlement()
    """,
)

const settled_credits_add_up = db_rules.always(
  "settled_credits_add_up",
  "line",
  """
    settled_at is null or settled_credit_cents =
      (select coalesce(sum(cents), 0) from credit where credit.line_id = line.id)
    """,
)

const final_credit_settles_its_line = db_rules.always(
  "final_credit_settles_its_line",
  "line",
  """
    (settled_at is not null)
      = exists (select 1 from credit where credit.line_id = line.id and kind = 'final')
    """,
)
