// The `amendment` table, whose rows are called entries. The rules that call for an entry are in
// fittings.stet and tires.stet.
part of database

// An entry outlasts its fitting and its tire, so it copies from them and has no key to either. The
// `old` columns are null if there was no fitting before, and the `new` if there's none after. The
// two checks here have been replaced by those in `add_moves`.
const create_amendment = db.step(
  "create_amendment",
  """
    create table amendment (
      id bigserial primary key,
      kind text not null check (kind in ('deleted', 'voided', 'added', 'corrected')),
      tire_id bigint not null,
      line_id bigint not null,
      supplier_id bigint not null,
      serial text not null,
      fitting_id bigint not null,
      truck_id bigint not null references truck,
      position bigint not null,
      fitted_at timestamptz not null,
      removed_at timestamptz,
      old_fitted_meter bigint,
      old_removed_meter bigint,
      old_hours bigint,
      new_fitted_meter bigint,
      new_removed_meter bigint,
      new_hours bigint,
      amended_by bigint not null references account,
      amended_at timestamptz not null default now(),
      reason text,
      constraint amendment_fits_its_kind check (
        num_nonnulls(old_fitted_meter, old_hours) = case when kind = 'added' then 0 else 2 end
        and num_nonnulls(new_fitted_meter, new_hours)
          = case when kind in ('deleted', 'voided') then 0 else 2 end
        and (reason is null) = (kind = 'deleted')),
      foreign key (supplier_id, line_id) references line (supplier_id, id));
    create index amendment_by_supplier on amendment (supplier_id, id);
    create index amendment_by_line on amendment (line_id, id);
    create index amendment_by_serial on amendment (serial, id);
    create index amendment_by_fitting on amendment (fitting_id, id)
    """,
)

// A move's entry has the line that the tire left, and no fitting.
const add_moves = db.step(
  "add_moves",
  """
    alter table amendment
      add column from_line_id bigint,
      alter column fitting_id drop not null,
      alter column truck_id drop not null,
      alter column position drop not null,
      alter column fitted_at drop not null,
      drop constraint amendment_kind_check,
      add constraint amendment_kind_check
        check (kind in ('deleted', 'voided', 'added', 'corrected', 'moved')),
      drop constraint amendment_fits_its_kind,
      add constraint amendment_fits_its_kind check (
        num_nonnulls(fitting_id, truck_id, position, fitted_at)
          = case when kind = 'moved' then 0 else 4 end
        and num_nonnulls(old_fitted_meter, old_hours)
          = case when kind in ('added', 'moved') then 0 else 2 end
        and num_nonnulls(new_fitted_meter, new_hours)
          = case when kind in ('deleted', 'voided', 'moved') then 0 else 2 end
        and (reason is null) = (kind = 'deleted')
        and (from_line_id is not null) = (kind = 'moved') and from_line_id <> line_id),
      add foreign key (supplier_id, from_line_id) references line (supplier_id, id);
    create index amendment_by_from_line on amendment (from_line_id, id)
      where from_line_id is not null
    """,
)

// ## Every entry

const amendment_never_changes = db_rules.on_update("amendment_never_changes", "amendment", "false")

const amendment_is_never_deleted =
  db_rules.on_delete("amendment_is_never_deleted", "amendment", "false")

// The line then settles which supplier reads it.
const amendment_names_its_tire = db_rules.on_insert(
  "amendment_names_its_tire",
  "amendment",
  """
    exists (select 1 from tire where tire.id = new.tire_id
      and (tire.line_id, tire.serial) = (new.line_id, new.serial))
    """,
)

const entry_is_made_by_its_role = db_rules.on_insert(
  "entry_is_made_by_its_role",
  "amendment",
  """
    exists (select 1 from account where account.id = new.amended_by
      and (account.role = 'shop' and new.kind in ('deleted', 'moved')
        or account.role = 'arbiter' and new.kind <> 'deleted'))
    """,
)

// An entry can't be written ahead of its change. A move's outcome is the tire's line, which
// `amendment_names_its_tire` checks.
const entry_shows_its_outcome = db_rules.on_insert(
  "entry_shows_its_outcome",
  "amendment",
  """
    case when new.kind = 'moved' then true
      when new.kind in ('deleted', 'voided')
      then not exists (select 1 from fitting where fitting.id = new.fitting_id)
      else exists (select 1 from fitting where fitting.id = new.fitting_id
        and (tire_id, truck_id, position, fitted_at, fitted_meter, removed_at, removed_meter)
          is not distinct from (new.tire_id, new.truck_id, new.position,
            new.fitted_at, new.new_fitted_meter, new.removed_at, new.new_removed_meter))
    end
    """,
)

// A retired tire's fittings only change with an arbiter's entry, so this keeps a settled line's as
// they are. It writes the line, so that a settlement at any isolation level either sees the change
// or conflicts with it. A db_rules step would take its turn too late for that.
const amended_line_is_open = db.step(
  "amended_line_is_open",
  """
    create function check_line_is_open() returns trigger language plpgsql as $$ begin
      update line set quantity = quantity where id = new.line_id and settled_at is null;
      if not found then raise sqlstate '23R01' using constraint = 'amended_line_is_open'; end if;
      return null;
    end $$;
    create trigger amended_line_is_open after insert on amendment
      for each row when (new.kind <> 'deleted') execute function check_line_is_open()
    """,
)

// ## A move's entry
// These are plain triggers, as the rules about moves in tires.stet are.

// A move's entry comes first, and takes the locks. The tire's holds off a new inspection or report,
// and the lines' are in order, so opposite moves can't deadlock.
const move_starts_where_its_tire_is = db.step(
  "move_starts_where_its_tire_is",
  """
    create function check_move_start() returns trigger language plpgsql as $$ begin
      perform from tire where id = new.tire_id and line_id = new.from_line_id for update;
      if not found then
        raise sqlstate '23R01' using constraint = 'move_starts_where_its_tire_is';
      end if;
      perform from line where id in (new.from_line_id, new.line_id) order by id for no key update;
      return new;
    end $$;
    create trigger move_starts_where_its_tire_is before insert on amendment
      for each row when (new.kind = 'moved') execute function check_move_start()
    """,
)

const retired_tire_moves_by_an_arbiter = db.step(
  "retired_tire_moves_by_an_arbiter",
  """
    create function check_mover() returns trigger language plpgsql as $$ begin
      if exists (select 1 from failure where tire_id = new.tire_id)
          and not exists (select 1 from account where id = new.amended_by and role = 'arbiter') then
        raise sqlstate '23R01' using constraint = 'retired_tire_moves_by_an_arbiter';
      end if;
      return null;
    end $$;
    create trigger retired_tire_moves_by_an_arbiter after insert on amendment
      for each row when (new.kind = 'moved') execute function check_mover()
    """,
)
