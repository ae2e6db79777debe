// The tables, and the rules that the database keeps whichever route writes to them.
import server/db
import server/db_rules
import server/idempotency_sql

pub type Migrations {}

// At startup the server runs any of these that it hasn't run before. To change a table, add a step
// at the end, and never edit one that has run.
pub Migrations is db.Schema {
  steps = [
    // Another app has another id, so neither starts on the other's database.
    db.app_id("b9cd9f4e5bc9bb65"),
    idempotency_sql.create_table,
    db.step(
      "create_account",
      """
        create table account (
          id bigserial primary key,
          name text not null,
          role text not null check (role in ('shop', 'staff', 'publisher')),
          token_hash bytea unique);
        insert into account (name, role) values ('admin', 'publisher')
        """,
    ),
    db.step(
      "create_issue",
      "create table issue (number bigint primary key, title text not null, shipped_on date)",
    ),
    db_rules.always(
      "issues_ship_in_order",
      "issue",
      """
        shipped_on is null or not exists (
          select 1 from issue previous
          where previous.number = issue.number - 1
            and (previous.shipped_on is null or previous.shipped_on > issue.shipped_on))
        """,
      message: "An issue can't ship before the one that comes before it.",
    ),
    db.step(
      "create_reader",
      "create table reader (id bigserial primary key, name text not null, address text not null)",
    ),
  ]
}
