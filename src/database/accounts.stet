// The `supplier` and `account` tables. names.stet keeps suppliers' names unique.
part of database

const create_supplier = db.step(
  "create_supplier",
  """
    create table supplier (id bigserial primary key, name text not null);
    create unique index supplier_name on supplier (lower(name))
    """,
)

const create_account = db.step(
  "create_account",
  """
    create table account (
      id bigserial primary key,
      name text not null,
      role text not null,
      supplier_id bigint references supplier,
      token_hash bytea unique,
      check ((role = 'supplier') = (supplier_id is not null)));
    insert into account (name, role) values ('admin', 'admin')
    """,
)

// The first admin's token is a setting. No route could revoke a stored one.
const first_admin_has_no_stored_token = db.step(
  "first_admin_has_no_stored_token",
  """
    update account set token_hash = null where id = 1;
    alter table account
      add constraint first_admin_has_no_stored_token check (id <> 1 or token_hash is null)
    """,
)
