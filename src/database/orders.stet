// The `purchase_order` table. names.stet keeps its references unique.
part of database

// This also creates `line`. Each row that belongs to an order repeats its supplier, and a foreign
// key keeps the two alike.
const create_order = db.step(
  "create_order",
  """
    create table purchase_order (
      id bigserial primary key,
      supplier_id bigint not null references supplier,
      reference text not null,
      placed_by bigint not null references account,
      placed_at timestamptz not null default now(),
      unique (supplier_id, id));
    create unique index order_reference on purchase_order (lower(reference));
    create table line (
      id bigserial primary key,
      order_id bigint not null,
      supplier_id bigint not null,
      description text not null,
      quantity bigint not null check (quantity >= 0),
      unit_price_cents bigint not null check (unit_price_cents > 0),
      guaranteed_hours bigint not null check (guaranteed_hours > 0),
      unique (supplier_id, id),
      foreign key (supplier_id, order_id) references purchase_order (supplier_id, id));
    create index line_by_order on line (order_id)
    """,
)

const add_credit_use = db.step(
  "add_credit_use",
  """
    alter table purchase_order
      add column credit_used_cents bigint not null default 0 check (credit_used_cents >= 0)
    """,
)

// ## What never changes

// A foreign key is content with any row that has the right id. So without this, a new order could
// take an old one's place, and get around the rules about updates.
const order_is_never_deleted =
  db_rules.on_delete("order_is_never_deleted", "purchase_order", "false")

// An order's credit was checked against its own supplier's balance.
const order_keeps_its_id_and_supplier = db_rules.on_update(
  "order_keeps_its_id_and_supplier",
  "purchase_order",
  "(new.id, new.supplier_id) = (old.id, old.supplier_id)",
)

// ## Spending credit

const order_spends_unused_credit = db_rules.on_insert(
  "order_spends_unused_credit",
  "purchase_order",
  """
    new.credit_used_cents = 0
      or (select sum(credit_used_cents) from purchase_order where supplier_id = new.supplier_id)
        <= (select coalesce(sum(cents), 0) from credit where supplier_id = new.supplier_id)
    """,
)

const order_spends_no_more_later = db_rules.on_update(
  "order_spends_no_more_later",
  "purchase_order",
  "new.credit_used_cents <= old.credit_used_cents",
)

const order_uses_no_more_than_it_costs = db_rules.always(
  "order_uses_no_more_than_it_costs",
  "purchase_order",
  """
    credit_used_cents = 0 or credit_used_cents
      <= (select sum(quantity * unit_price_cents) from line where line.order_id = purchase_order.id)
    """,
)

// Otherwise an order could give back credit that had paid for it, to be spent again.
const order_returns_only_unneeded_credit = db_rules.on_update(
  "order_returns_only_unneeded_credit",
  "purchase_order",
  """
    new.credit_used_cents = least(old.credit_used_cents,
      (select coalesce(sum(quantity * unit_price_cents), 0) from line where line.order_id = new.id))
    """,
)
