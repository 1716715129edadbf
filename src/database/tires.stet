// The `tire` table. A write to it also has to keep `line_is_not_overfilled` in lines.stet, and
// `fitting_follows_delivery` in fittings.stet.
part of database

const create_tire = db.step(
  "create_tire",
  """
    create table tire (
      id bigserial primary key,
      line_id bigint not null,
      supplier_id bigint not null,
      serial text not null,
      delivered_at timestamptz not null,
      unique (serial, supplier_id),
      unique (supplier_id, id),
      foreign key (supplier_id, line_id) references line (supplier_id, id));
    create index tire_by_line on tire (line_id, id)
    """,
)

const tire_changes_only_its_line = db_rules.on_update(
  "tire_changes_only_its_line",
  "tire",
  """
    (new.id, new.supplier_id, new.serial, new.delivered_at)
      = (old.id, old.supplier_id, old.serial, old.delivered_at)
    """,
)

// A foreign key is content with any row that has the right id. So without these two, a new tire
// could take over an old one's history.
const used_tire_is_never_deleted = db_rules.on_delete(
  "used_tire_is_never_deleted",
  "tire",
  """
    not exists (select 1 from fitting where fitting.tire_id = old.id)
      and not exists (select 1 from failure where failure.tire_id = old.id)
    """,
)

const inspected_tire_is_never_deleted = db_rules.on_delete(
  "inspected_tire_is_never_deleted",
  "tire",
  "not exists (select 1 from inspection where inspection.tire_id = old.id)",
)

// ## Moves
// These are plain triggers, since db_rules would slow every other write of the tables that they
// read. The rules about a move's entry, and about its new line being open, are in amendments.stet.

// Only the latest entry counts, or an old one would cover making the same move again.
const moved_tire_is_on_record = db.step(
  "moved_tire_is_on_record",
  """
    create function check_move_is_on_record() returns trigger language plpgsql as $$ begin
      if (select (from_line_id, line_id) = (old.line_id, new.line_id) from amendment
          where serial = new.serial and tire_id = new.id and kind = 'moved'
          order by id desc limit 1) is not true then
        raise sqlstate '23R01' using constraint = 'moved_tire_is_on_record';
      end if;
      return null;
    end $$;
    create trigger moved_tire_is_on_record after update on tire
      for each row when (new.line_id <> old.line_id) execute function check_move_is_on_record()
    """,
)

// This does for the old line what `amended_line_is_open` does for the new one.
const moved_tire_leaves_an_open_line = db.step(
  "moved_tire_leaves_an_open_line",
  """
    create function check_old_line_is_open() returns trigger language plpgsql as $$ begin
      update line set quantity = quantity where id = old.line_id and settled_at is null;
      if not found then
        raise sqlstate '23R01' using constraint = 'moved_tire_leaves_an_open_line';
      end if;
      return null;
    end $$;
    create trigger moved_tire_leaves_an_open_line after update on tire
      for each row when (new.line_id <> old.line_id) execute function check_old_line_is_open()
    """,
)

// Each depth was only checked against the line that its tire was on then. The lock holds off a
// dispute or a ruling, which may bring another.
const moved_depths_fit_their_line = db.step(
  "moved_depths_fit_their_line",
  """
    create function check_moved_depths() returns trigger language plpgsql as $$ begin
      perform from failure where tire_id = new.id for share;
      if exists (select 1 from line, (
            select tread_mm from inspection where tire_id = new.id
            union all
            select unnest(array[reported_tread_mm, disputed_tread_mm, decided_tread_mm])
            from failure where tire_id = new.id) depth
          where line.id = new.line_id and tread_mm is not null
            and (new_mm is null or tread_mm > new_mm)) then
        raise sqlstate '23R01' using constraint = 'moved_depths_fit_their_line';
      end if;
      return null;
    end $$;
    create trigger moved_depths_fit_their_line after update on tire
      for each row when (new.line_id <> old.line_id) execute function check_moved_depths()
    """,
)
