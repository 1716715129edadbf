// What keeps the name of a supplier or a truck, and the reference of an order or a credit, from
// being entered twice. There are two guards, and an insert has to allow for both.
//
// The rule itself is `taken_name`, which has a key for each name that was ever inserted. A trigger
// fills it, and `on conflict` doesn't cover a trigger's writes, so `insert_named` catches that
// refusal.
//
// Each table also has an older unique index on `lower()` of the name. That's too weak by itself,
// since it takes Straße and STRASSE for two names. But it's checked before the trigger runs, which
// is why each insert says `on conflict do nothing`. It stays because it's the only guard on an
// update, which the trigger doesn't see. Dropping it would also change a few answers, since
// `lower()` can take İ for i where their keys differ.
part of database

// Runs an insert of a row whose name or reference has to be unique, which should end in
// `on conflict do nothing returning …`. It returns none if either guard finds that the name is
// taken, and the caller then has to fail.
pub fn insert_named<R: sql.Row>(edit tx: Tx, insert: sql.Statement<sql.Returning<R>>) -> R? {
  tx.execute_one<R>(insert) catch error.Error { cause: :duplicate("name_is_taken_once"), .. } {
    none
  }
}

// ## A name's key

// Postgres only folds case from version 18, so it's given Unicode's table. A step's values aren't
// part of its hash, so a later Unicode doesn't count as an edit.
const foldable: List<Text> = {
  ranges = unicode.property_ranges("Changes_When_Casefolded") else panic("it's a property")
  var letters = List<Text>()
  for at in 0..ranges.size by 2 {
    for code in ranges[at]..=ranges[at + 1] {
      letters.push("{Char.of(u32(code)) else panic("it's a letter")}")
    }
  }

  letters
}

const folded: List<Text> = foldable.map(letter => unicode.fold_full(letter))

const create_case_fold = db.step(
  "create_case_fold",
  "create table case_fold (letter text primary key, folded text not null)",
)

const fill_case_fold = db.step(
  "fill_case_fold",
  "insert into case_fold select * from unnest({foldable}::text[], {folded}::text[])",
)

// Two names are the same if they have the same key. It's Unicode's canonical caseless match, once
// the control characters and the default ignorable ones are gone.
const create_name_key = db.step(
  "create_name_key",
  """
    create function name_key(name text) returns text language sql stable strict as $$
      select normalize(coalesce(string_agg(
        coalesce((select folded from case_fold where letter = part), part), '' order by n), ''), nfd)
      from unnest(string_to_array(normalize(regexp_replace(name,
        '[\\u0001-\\u001f\\u007f-\\u009f\\u00ad\\u034f\\u061c\\u115f\\u1160\\u17b4\\u17b5\\u180b-\\u180f'
        '\\u200b-\\u200f\\u202a-\\u202e\\u2060-\\u206f\\u3164\\ufe00-\\ufe0f\\ufeff\\uffa0\\ufff0-\\ufff8'
        '\\U0001bca0-\\U0001bca3\\U0001d173-\\U0001d17a\\U000e0000-\\U000e0fff]',
        '', 'g'), nfd), null)) with ordinality parts (part, n)
    $$
    """,
)

// ## Taking each key once

// A unique index can't be built over names that are already there twice, so the keys have a table
// of their own. The trigger's arguments are the name's column, and any that it's unique within.
const create_taken_name = db.step(
  "create_taken_name",
  """
    create table taken_name (
      in_table text, scope bigint, key text,
      constraint name_is_taken_once primary key (in_table, scope, key));
    create function take_name() returns trigger language plpgsql as $$
    declare added jsonb := to_jsonb(new);
    begin
      insert into taken_name
        select tg_table_name, coalesce((added ->> tg_argv[1])::bigint, 0), name_key(added ->> tg_argv[0])
        where added ->> tg_argv[0] is not null;
      return null;
    end $$
    """,
)

// Each trigger comes first, so that its lock holds off new rows while the old ones are read.
const take_supplier_names = db.step(
  "take_supplier_names",
  """
    create trigger take_name after insert on supplier
      for each row execute function take_name('name');
    insert into taken_name select distinct 'supplier', 0, name_key(name) from supplier
    """,
)

const take_truck_names = db.step(
  "take_truck_names",
  """
    create trigger take_name after insert on truck
      for each row execute function take_name('name');
    insert into taken_name select distinct 'truck', 0, name_key(name) from truck
    """,
)

const take_order_references = db.step(
  "take_order_references",
  """
    create trigger take_name after insert on purchase_order
      for each row execute function take_name('reference');
    insert into taken_name select distinct 'purchase_order', 0, name_key(reference)
      from purchase_order
    """,
)

const take_credit_references = db.step(
  "take_credit_references",
  """
    create trigger take_name after insert on credit
      for each row execute function take_name('reference', 'supplier_id');
    insert into taken_name select distinct 'credit', supplier_id, name_key(reference)
      from credit where reference is not null
    """,
)
