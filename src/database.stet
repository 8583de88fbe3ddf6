// The tables. Every statement in the program is checked against them.
import server/db
import server/db_rules
import server/idempotency_sql

pub type Migrations {}

// At startup the server runs any of these that it hasn't run before. To change a table, add a step
// at the end, and never edit one that has run.
pub Migrations is db.Schema {
  steps = [
    // Another app has another id, so neither starts on the other's database.
    db.app_id("8df766394129308c"),
    idempotency_sql.create_table,
    db.step(
      "create_account",
      """
        create table account (
          id bigserial primary key,
          name text not null,
          role text not null,
          token_hash bytea unique);
        insert into account (name, role) values ('admin', 'admin')
        """,
    ),
    db.step(
      "create_species",
      """
        create table species (
          name text primary key,
          bark_mm integer not null check (bark_mm between 0 and 200))
        """,
    ),
    db.step(
      "create_lot",
      """
        create table lot (
          id bigserial primary key,
          seller_id bigint not null references account,
          name text not null,
          price numeric(12, 2) not null check (price > 0));
        create index lot_by_seller on lot (seller_id, id);
        create table log (
          lot_id bigint not null references lot on delete cascade,
          number integer not null,
          species text not null references species,
          grade text not null,
          length_mm integer not null,
          large_end_mm integer not null,
          small_end_mm integer not null check (small_end_mm <= large_end_mm),
          primary key (lot_id, number))
        """,
    ),
    db_rules.always(
      "lot_quota",
      "account",
      "(select count(*) from lot where seller_id = account.id) <= 50",
      message: "A seller may offer at most 50 lots at once.",
    ),
    db.step(
      "create_order",
      """
        create table customer_order (
          id bigserial primary key,
          customer text not null,
          status text not null default 'open' check (status in ('open', 'closed')));
        create index order_by_status on customer_order (status, id);
        create table order_line (
          order_id bigint not null references customer_order,
          number integer not null,
          species text not null references species,
          grade text not null,
          width_mm integer not null,
          height_mm integer not null,
          length_mm integer not null,
          quantity integer not null check (quantity > 0),
          primary key (order_id, number))
        """,
    ),
    db.step(
      "create_stock",
      """
        create table stock (
          species text not null references species,
          grade text not null,
          width_mm integer not null,
          height_mm integer not null check (width_mm <= height_mm),
          length_mm integer not null,
          quantity integer not null check (quantity > 0),
          primary key (species, width_mm, height_mm, length_mm, grade))
        """,
    ),
    // Ids in sequence would show a seller how many lots the others have offered. The last 48 bits
    // of a UUID are random, and fit in any client's numbers. The lots that are already there keep
    // their ids, and get one time between them, so they keep their order too.
    db.step(
      "draw_lot_ids_at_random",
      """
        alter table lot
          alter column id set default ('x' || right(gen_random_uuid()::text, 12))::bit(48)::bigint,
          add column offered_at timestamptz not null default now();
        drop sequence lot_id_seq;
        create index lot_by_age on lot (offered_at, id)
        """,
    ),
    // An older build would rank the lots that are bought, and send the buyer for their beams again.
    db.step(
      "add_lot_status",
      """
        alter table lot add column status text not null default 'offered'
          check (status in ('offered', 'bought', 'sawn', 'canceled'));
        create index lot_by_status on lot (status, offered_at, id)
        """,
    ).block_rollback(),
    db_rules.always(
      "offered_lot_quota",
      "account",
      "(select count(*) from lot where seller_id = account.id and status = 'offered') <= 50",
      message: "A seller may offer at most 50 lots at once.",
    ),
    db_rules.drop("lot_quota"),
    // This covers any update, so a lot that isn't offered can't be repriced either.
    db_rules.on_update(
      "lot_status_allows_change",
      "lot",
      """
        (old.status = 'offered' and new.status in ('offered', 'bought'))
          or (old.status = 'bought' and new.status in ('sawn', 'canceled'))
        """,
      message: "The lot's status doesn't allow that.",
    ),
    db_rules.on_delete(
      "only_offers_are_withdrawn",
      "lot",
      "old.status = 'offered'",
      message: "Only an offered lot can be withdrawn.",
    ),
    // A purchase's supplies are on the way for as long as its lot's status is 'bought'.
    db.step(
      "create_purchase",
      """
        create table purchase (
          lot_id bigint primary key references lot,
          plan text not null);
        create table supply (
          lot_id bigint not null references purchase,
          species text not null references species,
          grade text not null,
          width_mm integer not null,
          height_mm integer not null check (width_mm <= height_mm),
          length_mm integer not null,
          quantity integer not null check (quantity > 0),
          primary key (lot_id, species, width_mm, height_mm, length_mm, grade))
        """,
    ),
    db_rules.always(
      "stock_count_limit",
      "stock",
      "quantity <= 1000000",
      message: "A count may have at most 1,000,000 beams.",
    ),
  ]
}
