// The tables. `stet test` checks every statement in the program against them.
import tasks
import server/db { Db }
import server/db_rules
import server/idempotency_sql

pub type Migrations {}

// At startup the server runs any of these that it hasn't run before. To change a table, add a step
// at the end, and never edit one that has run. For a rule that spans rows, such as a total, add a
// step from server/db_rules (`stet doc SQL-RULES.checked`).
pub Migrations is db.Schema {
  steps = [
    // Another app has another id, so neither starts on the other's database. Only change it if you
    // copy this project to begin a new app.
    db.app_id("40b78124321f7c6e"),
    idempotency_sql.create_table,
    db.step(
      "create_account",
      """
        create table account (
          id bigserial primary key,
          name text not null,
          role text not null,
          token_hash bytea unique);
        insert into account (name, role) values ('admin', 'admin')
        """,
    ),
    db.step(
      "create_part",
      """
        create table part (
          id bigserial primary key,
          description jsonb not null,
          kind text not null generated always as (description ->> 'kind') stored);
        create index part_by_kind on part (kind, id)
        """,
    ),
    db.step(
      "create_build",
      """
        create table build (
          id bigserial primary key,
          customer_id bigint not null references account,
          name text not null);
        create index build_by_customer on build (customer_id, id);
        create table piece (
          id bigserial primary key,
          build_id bigint not null references build on delete cascade,
          part_id bigint not null references part);
        create index piece_by_build on piece (build_id, part_id);
        create index piece_by_part on piece (part_id)
        """,
    ),
    db_rules.always(
      "max_pieces",
      "build",
      "64 >= (select count(*) from piece where build_id = build.id)",
      message: "A build can have up to 64 parts.",
    ),
    db_rules.always(
      "max_builds",
      "account",
      "1000 >= (select count(*) from build where customer_id = account.id)",
      message: "A customer can save up to 1,000 builds.",
    ),
    db.step(
      "create_checklist",
      "create table checklist (id bigserial primary key, description jsonb not null)",
    ),
    db.step(
      "add_build_checklist",
      """
        alter table build add column checklist_id bigint references checklist;
        create index build_by_checklist on build (checklist_id)
        """,
    ),
  ]
}

// The pool may only be busy, or have connections left over from an outage, each of which takes 2 s
// to be found dead. So if it's slow to answer, a new connection decides.
pub fn is_reachable(opened: db.Database) -> Bool {
  if answers_within(1s) { return true }
  with db.Pool = db.new_pool(), Db = opened { answers_within(2s) }
}

fn answers_within(limit: Duration) -> Bool {
  _ = tasks.limit_waits(limit, () => db.one<Int>("select 1")) catch _ { return false }
  true
}
