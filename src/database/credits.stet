// The `credit` table, and the function `credit_due`. A write to the table also has to keep
// `one_final_credit`, `settled_credits_add_up` and `final_credit_settles_its_line` in lines.stet,
// and names.stet keeps its references unique.
part of database

const create_credit = db.step(
  "create_credit",
  """
    create table credit (
      id bigserial primary key,
      line_id bigint not null,
      supplier_id bigint not null,
      kind text not null,
      cents bigint not null check (cents > 0 or kind = 'final'),
      reference text,
      issued_by bigint not null references account,
      issued_at timestamptz not null default now(),
      foreign key (supplier_id, line_id) references line (supplier_id, id));
    create unique index credit_reference on credit (supplier_id, lower(reference));
    create index credit_by_line on credit (line_id)
    """,
)

// A credit of any other sort would add to the balance with no shortfall behind it.
const credit_is_interim_or_final = db.step(
  "credit_is_interim_or_final",
  "alter table credit add constraint credit_is_interim_or_final check (kind in ('interim', 'final'))",
)

const credit_never_changes = db_rules.on_update("credit_never_changes", "credit", "false")

const credit_is_never_deleted = db_rules.on_delete("credit_is_never_deleted", "credit", "false")

// The shortfall may shrink later, so this only holds as each credit is issued. The lock makes two
// credits see each other, even if they come from a program that isn't serializable. It's a plain
// trigger for the same reason as `settlement_is_what_tires_give`.
const interim_credits_fit_shortfall = db.step(
  "interim_credits_fit_shortfall",
  """
    create function check_interim_credit() returns trigger language plpgsql as $$ begin
      perform from line where id = new.line_id for no key update;
      if (select sum(cents) from credit where line_id = new.line_id and kind = 'interim')
          > credit_due(new.line_id) then
        raise sqlstate '23R01' using constraint = 'interim_credits_fit_shortfall';
      end if;
      return null;
    end $$;
    create constraint trigger interim_credits_fit_shortfall after insert on credit
      initially deferred for each row when (new.kind = 'interim')
      execute function check_interim_credit()
    """,
)

// This is today's `credit_due`. The database works out a line's credit for itself, from the meters
// up, so that it can check the server's figure. Don't have the server call it, or one slip would
// get past both.
const credit_due_waives_unused_tread = db.step(
  "credit_due_waives_unused_tread",
  """
    create or replace function credit_due(of_line bigint) returns numeric language sql stable as $$
      with life as materialized (
        select failure.id is not null as is_retired,
          case when coalesce(decided_cause, reported_cause) = 'wear'
            then coalesce(decided_tread_mm, reported_tread_mm) end as scrapped_mm, (
          select coalesce(sum(coalesce(removed_meter,
            (select max(meter) from reading where reading.truck_id = fitting.truck_id)
          ) - fitted_meter), 0)
          from fitting where fitting.tire_id = tire.id) as hours
        from tire left join failure on failure.tire_id = tire.id
        where tire.line_id = of_line
          and coalesce(decided_cause, reported_cause) is distinct from 'accident')
      select div(2 * shortfall_hours * unit_price_cents + guaranteed_hours, 2 * guaranteed_hours)
      from line, lateral (
        select greatest(sum(guaranteed_hours - hours - case when scrapped_mm > worn_mm
          then guaranteed_hours * (scrapped_mm - worn_mm) / (new_mm - worn_mm) else 0 end
        ), 0) as shortfall_hours
        from life where is_retired or hours > guaranteed_hours) total
      where line.id = of_line
    $$
    """,
)
