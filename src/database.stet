// The tables, and the rules that the database keeps whichever route writes.
import server/db
import server/db_rules
import server/idempotency_sql

pub type Migrations {}

// At startup the server runs any of these that it hasn't run before. To change a table, add a step
// at the end, and never edit one that has run.
pub Migrations is db.Schema {
  steps = [
    db.app_id("6b824c2d73641a5d"),
    idempotency_sql.create_table,
    db.step(
      "create_account",
      """
        create table account (
          id bigserial primary key,
          name text not null,
          role text not null,
          token_hash bytea unique);
        insert into account (name, role) values ('admin', 'lead')
        """,
    ),
    db.step(
      "create_wording",
      """
        create table wording (
          id bigserial primary key,
          text text not null,
          low numeric,
          high numeric,
          unit text not null);
        create unique index wording_once on wording
          (text, unit, coalesce(low, '-infinity'), coalesce(high, 'infinity'))
        """,
    ),
    db_rules.on_update("wording_is_final", "wording", "false"),

    // A condition's status is a copy of what evidence.stet works out, so that it can be searched.
    db.step(
      "create_requirement",
      """
        create table requirement (
          number bigint generated always as identity primary key,
          title text not null);
        create table condition (
          id bigserial primary key,
          requirement bigint not null references requirement,
          wording_id bigint not null references wording,
          status text not null,
          constraint stated_once unique (requirement, wording_id))
        """,
    ),
    db_rules.on_delete("requirement_is_kept", "requirement", "false"),
    db_rules.on_delete("condition_is_kept", "condition", "false"),
    db_rules.on_insert(
      "requirement_has_a_condition",
      "requirement",
      "exists (select 1 from condition where condition.requirement = new.number)",
    ),
  ]
}
