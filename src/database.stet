// The tables, and the rules that the database keeps for them.
import server/db
import server/db_rules
import server/idempotency_sql

pub type Migrations {}

// At startup the server runs any of these that it hasn't run before. To change a table, add a step
// at the end, and never edit one that has run.
pub Migrations is db.Schema {
  steps = [
    // Another app has another id, so neither starts on the other's database.
    db.app_id("65e4c460a99dec33"),
    idempotency_sql.create_table,
    db.step(
      "create_account",
      """
        create table account (
          id bigserial primary key,
          name text not null unique,
          role text not null,
          token_hash bytea unique);
        insert into account (name, role) values ('admin', 'manager')
        """,
    ),
    db.step(
      "create_route",
      """
        create table route (
          id bigserial primary key,
          name text not null unique,
          drawing jsonb not null)
        """,
    ),
    db.step(
      "create_order",
      """
        create table work_order (
          id bigserial primary key,
          reference text not null unique,
          route_id bigint not null references route,
          quantity bigint not null check (quantity > 0),
          started bigint not null default 0,
          finished bigint not null default 0 check (finished >= 0),
          scrapped bigint not null default 0 check (scrapped >= 0));
        create index work_order_by_route on work_order (route_id);
        create table pile (
          order_id bigint not null references work_order,
          step text not null,
          pieces bigint not null check (pieces > 0),
          primary key (order_id, step))
        """,
    ),
    db_rules.always(
      "pieces_add_up",
      "work_order",
      """
        started = finished + scrapped
          + (select coalesce(sum(pieces), 0) from pile where order_id = work_order.id)
        """,
    ),
    db.step(
      "create_inspection",
      """
        create table inspection (
          id bigserial primary key,
          order_id bigint not null references work_order,
          inspector_id bigint not null references account,
          recorded_at timestamptz not null default now(),
          step text not null,
          sent jsonb not null);
        create index inspection_by_order on inspection (order_id, id)
        """,
    ),
    db.step(
      "create_tally",
      """
        create table tally (
          route_id bigint not null references route,
          step text not null,
          place text not null,
          pieces bigint not null check (pieces >= 0),
          primary key (route_id, step, place))
        """,
    ),
    db.step(
      "void_inspections",
      """
        alter table inspection add column voided_by bigint references account;
        alter table tally add column first_inspection_id bigint not null default 0
        """,
    ),
    // ADMIN_TOKEN is the admin's only token, so that changing it ends every way in as them.
    db.step(
      "no_stored_admin_token",
      """
        update account set token_hash = null where id = 1;
        alter table account add constraint no_stored_admin_token check (id <> 1 or token_hash is null)
        """,
    ),
    db.step(
      "order_confidence",
      """
        alter table work_order add column confidence numeric(4, 4)
          check (confidence is null or (confidence >= 0.5 and quantity <= 100000))
        """,
    ),
  ]
}
