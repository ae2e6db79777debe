// The tables, and the rules that the database keeps whichever route writes to them.
import server/db
import server/db_rules
import server/idempotency_sql

pub type Migrations {}

// At startup the server runs any of these that it hasn't run before. To change a table, add a step
// at the end, and never edit one that has run.
pub Migrations is db.Schema {
  steps = [
    // Another app has another id, so neither starts on the other's database.
    db.app_id("b9cd9f4e5bc9bb65"),
    idempotency_sql.create_table,
    db.step(
      "create_account",
      """
        create table account (
          id bigserial primary key,
          name text not null,
          role text not null check (role in ('shop', 'staff', 'publisher')),
          token_hash bytea unique);
        insert into account (name, role) values ('admin', 'publisher')
        """,
    ),
    db.step(
      "create_issue",
      "create table issue (number bigint primary key, title text not null, shipped_on date)",
    ),
    db_rules.always(
      "issues_ship_in_order",
      "issue",
      """
        shipped_on is null or not exists (
          select 1 from issue previous
          where previous.number = issue.number - 1
            and (previous.shipped_on is null or previous.shipped_on > issue.shipped_on))
        """,
      message: "An issue can't ship before the one that comes before it.",
    ),
    db.step(
      "create_reader",
      "create table reader (id bigserial primary key, name text not null, address text not null)",
    ),
    // `usd` is what the payment was worth on receipt. A share's issue may not have been added yet.
    db.step(
      "create_subscription",
      """
        create table subscription (
          id bigserial primary key,
          reader_id bigint not null references reader,
          first_issue bigint not null,
          last_issue bigint not null check (last_issue >= first_issue),
          amount numeric(15, 2) not null check (amount >= 0),
          currency text not null check (currency in ('USD', 'LBP')),
          rate numeric(12, 2) check (rate >= 1),
          paid_on date not null,
          usd numeric(10, 2) not null,
          is_void boolean not null default false,
          check ((currency = 'LBP') = (rate is not null)),
          check (abs(usd * coalesce(rate, 1) - amount) * 200 <= coalesce(rate, 1)));
        create index subscription_by_reader on subscription (reader_id, last_issue);
        create table share (
          subscription_id bigint not null references subscription,
          issue bigint not null,
          usd numeric(10, 2) not null check (usd >= 0),
          primary key (subscription_id, issue))
        """,
    ),
    db_rules.always(
      "shares_add_up",
      "subscription",
      """
        (select coalesce(sum(share.usd), 0) from share where share.subscription_id = subscription.id)
          = case when is_void then 0 else usd end
        """,
    ),
    db_rules.on_update(
      "receipt_is_final",
      "subscription",
      """
        (new.amount, new.currency, new.rate, new.usd)
          is not distinct from (old.amount, old.currency, old.rate, old.usd)
        """,
    ),
    db.step(
      "create_entry",
      """
        create table entry (
          id bigserial primary key,
          kind text not null check (kind in ('advertisement', 'cost')),
          issue bigint not null references issue,
          description text not null,
          amount numeric(15, 2) not null check (amount >= 0),
          currency text not null check (currency in ('USD', 'LBP')),
          rate numeric(12, 2) check (rate >= 1),
          paid_on date not null,
          usd numeric(10, 2) not null,
          is_void boolean not null default false,
          check ((currency = 'LBP') = (rate is not null)),
          check (abs(usd * coalesce(rate, 1) - amount) * 200 <= coalesce(rate, 1)));
        create index entry_by_issue on entry (issue, id)
        """,
    ),
    db_rules.on_update(
      "entry_is_final",
      "entry",
      """
        (new.amount, new.currency, new.rate, new.usd)
          is not distinct from (old.amount, old.currency, old.rate, old.usd)
        """,
    ),
    db.step(
      "create_delivery",
      """
        create table delivery (
          id bigserial primary key,
          shop_id bigint not null references account,
          issue bigint not null references issue,
          copies bigint not null check (copies between 1 and 1000000),
          amount numeric(15, 2) not null check (amount >= 0),
          currency text not null check (currency in ('USD', 'LBP')),
          rate numeric(12, 2) check (rate >= 1),
          returned bigint check (returned between 0 and copies),
          sold bigint generated always as (copies - returned) stored,
          check ((currency = 'LBP') = (rate is not null)),
          unique (shop_id, issue));
        create index delivery_by_issue on delivery (issue, id)
        """,
    ),
    db_rules.always(
      "reports_follow_shipment",
      "delivery",
      """
        returned is null or exists (
          select 1 from issue where issue.number = delivery.issue and issue.shipped_on is not null)
        """,
      message: "Only an issue that has shipped can have shops' reports.",
    ),
    db.step("index_shares", "create index share_by_issue on share (issue) include (usd)"),
    // The primary key keeps an issue from having two, so with this count each has exactly one.
    db_rules.always(
      "one_share_for_each_issue",
      "subscription",
      """
        (select count(*) = case when subscription.is_void then 0
              else subscription.last_issue - subscription.first_issue + 1 end
            and count(*) filter (
              where share.issue not between subscription.first_issue and subscription.last_issue) = 0
          from share where share.subscription_id = subscription.id)
        """,
    ),
    // A report has to be withdrawn before it or its copies change, or its delivery is removed.
    db_rules.on_update(
      "report_is_final",
      "delivery",
      """
        old.returned is null or new.returned is null
          or (new.copies = old.copies and new.returned = old.returned)
        """,
    ),
    db_rules.on_delete("report_is_kept", "delivery", "old.returned is null"),
    // Sign-in refuses this token, but an older build would take it again.
    db.step("erase_admin_token", "update account set token_hash = null where id = 1").ignorable(),
    // Settling relies on `usd` being rounded just as the server does it, with half a cent going up.
    db.step(
      "create_payment",
      """
        create table payment (
          id bigserial primary key,
          shop_id bigint not null references account,
          amount numeric(15, 2) not null check (amount >= 0),
          currency text not null check (currency in ('USD', 'LBP')),
          rate numeric(12, 2) check (rate >= 1),
          paid_on date not null,
          toward text not null check (toward in ('USD', currency)),
          usd numeric(10, 2) not null,
          is_void boolean not null default false,
          check ((currency = 'LBP') = (rate is not null)),
          check ((usd * coalesce(rate, 1) - amount) * 200 <= coalesce(rate, 1)),
          check ((amount - usd * coalesce(rate, 1)) * 200 < coalesce(rate, 1)));
        create index payment_by_shop on payment (shop_id, id)
        """,
    ),
    db_rules.on_update(
      "payment_is_final",
      "payment",
      """
        (new.id, new.shop_id, new.amount, new.currency, new.rate, new.paid_on, new.toward, new.usd)
          is not distinct from
          (old.id, old.shop_id, old.amount, old.currency, old.rate, old.paid_on, old.toward, old.usd)
        and (new.is_void or not old.is_void)
        """,
    ),
    // These aren't check constraints, since a row that has a lower rate can still be voided or
    // reported on. Only a delivery's rate can change.
    db_rules.on_insert("subscription_rate", "subscription", "new.rate is null or new.rate >= 1000"),
    db_rules.on_insert("entry_rate", "entry", "new.rate is null or new.rate >= 1000"),
    db_rules.on_insert("payment_rate", "payment", "new.rate is null or new.rate >= 1000"),
    db_rules.on_insert("delivery_rate", "delivery", "new.rate is null or new.rate >= 1000"),
    db_rules.on_update(
      "changed_delivery_rate",
      "delivery",
      "new.rate is null or new.rate >= 1000 or new.rate is not distinct from old.rate",
    ),
  ]
}
