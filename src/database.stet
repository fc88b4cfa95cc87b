// The tables, and the rules that the database keeps whichever route writes.
import sql
import server/db
import server/db_rules
import server/idempotency_sql

// These rules are plain triggers, and rely on their writers being serializable. A step from
// server/db_rules also watches each table that it reads, and for links that doubled the time of the
// largest merge. Each file is a migration, so never edit one. Some replace functions from
// earlier ones, and rules/README.md says which are in force.
const retirement_rules: Sql = embed "rules/retirement.sql"
const staleness_rules: Sql = embed "rules/staleness.sql"
const run_order_rules: Sql = embed "rules/run_order.sql"
const baseline_rules: Sql = embed "rules/baselines.sql"
const stale_arrival_rules: Sql = embed "rules/stale_arrivals.sql"
const rewording_history: Sql = embed "rules/rewordings.sql"

pub type Migrations {}

// At startup the server runs any of these that it hasn't run before. To change a table, add a step
// at the end, and never edit one that has run.
pub Migrations is db.Schema {
  steps = [
    db.app_id("6b824c2d73641a5d"),
    idempotency_sql.create_table,
    db.step(
      "create_account",
      """
        create table account (
          id bigserial primary key,
          name text not null,
          role text not null,
          token_hash bytea unique);
        insert into account (name, role) values ('admin', 'lead')
        """,
    ),
    db.step(
      "create_wording",
      """
        create table wording (
          id bigserial primary key,
          text text not null,
          low numeric,
          high numeric,
          unit text not null);
        create unique index wording_once on wording
          (text, unit, coalesce(low, '-infinity'), coalesce(high, 'infinity'))
        """,
    ),
    db_rules.on_update("wording_is_final", "wording", "false"),

    // A condition's status is a copy of what evidence.stet works out, so that it can be searched.
    db.step(
      "create_requirement",
      """
        create table requirement (
          number bigint generated always as identity primary key,
          title text not null);
        create table condition (
          id bigserial primary key,
          requirement bigint not null references requirement,
          wording_id bigint not null references wording,
          status text not null,
          constraint stated_once unique (requirement, wording_id))
        """,
    ),
    db_rules.on_delete("requirement_is_kept", "requirement", "false"),
    db_rules.on_delete("condition_is_kept", "condition", "false"),
    db_rules.on_insert(
      "requirement_has_a_condition",
      "requirement",
      "exists (select 1 from condition where condition.requirement = new.number)",
    ),
    // A link names the result that counts for its test. A result is history, and never changes.
    db.step(
      "create_link",
      """
        create table result (
          id bigserial primary key,
          test text not null,
          condition_id bigint not null references condition,
          wording_id bigint not null references wording,
          outcome text not null check (outcome in ('passed', 'failed')),
          reference text,
          reported_by bigint not null references account,
          reported_at timestamptz not null default now(),
          unique (test, id));
        create table link (
          condition_id bigint not null references condition,
          test text not null,
          result_id bigint,
          is_stale boolean not null,
          primary key (condition_id, test),
          foreign key (test, result_id) references result (test, id));
        create index link_by_test on link (test, condition_id);
        create index link_by_result on link (result_id)
        """,
    ),
    db_rules.on_update("result_is_final", "result", "false"),
    db_rules.on_delete("result_is_kept", "result", "false"),
    db_rules.always(
      "passing_matches_the_evidence",
      "condition",
      """
        (status = 'passing') = (
          exists (
            select 1 from link join result on result.id = link.result_id
            where link.condition_id = condition.id and result.outcome = 'passed'
              and result.wording_id = condition.wording_id and not link.is_stale)
          and not exists (
            select 1 from link join result on result.id = link.result_id
            where link.condition_id = condition.id and result.outcome = 'failed'))
        """,
    ),
    db.step("index_gaps", "create index gap on condition (id) where status <> 'passing'"),
    db.step(
      "add_retirement",
      """
        alter table requirement
          add retired_by text check (retired_by in ('split', 'merge')),
          add retired_at timestamptz,
          add check ((retired_by is null) = (retired_at is null));
        alter table condition add became bigint references condition;
        create index condition_by_heir on condition (became) where became is not null;
        drop index gap;
        create index live_gap on condition (id) where status <> 'passing' and became is null
        """,
    ),
    db_rules.on_update("retirement_is_final", "requirement", "old.retired_by is null"),
    db_rules.always(
      "retired_conditions_lead_on",
      "condition",
      """
        (became is not null) = exists (
          select 1 from requirement
          where requirement.number = condition.requirement and requirement.retired_by is not null)
        """,
    ),

    // An heir always has a higher number, so following them can't go round in a circle.
    db_rules.on_update(
      "heir_is_final_later_and_identical",
      "condition",
      """
        old.became is null and (new.became is null or exists (
          select 1 from condition heir
          where heir.id = new.became and heir.requirement > new.requirement
            and heir.wording_id = new.wording_id))
        """,
    ),
    db.step(
      "create_review",
      """
        create table review (
          id bigserial primary key,
          verdict text not null check (verdict in ('approved', 'rejected')),
          note text,
          reviewed_by bigint not null references account,
          reviewed_at timestamptz not null default now());
        create table review_link (
          condition_id bigint not null references condition,
          review_id bigint not null references review,
          is_stale boolean not null,
          primary key (condition_id, review_id))
        """,
    ),
    db.step("verify_retirement", retirement_rules).ignorable(),
    db.step("verify_staleness", staleness_rules).ignorable(),
    db_rules.on_update(
      "review_only_goes_stale",
      "review_link",
      "new.is_stale and new.condition_id = old.condition_id and new.review_id = old.review_id",
    ).ignorable(),
    db_rules.on_delete("review_link_is_kept", "review_link", "false").ignorable(),

    // The lead's list can be narrowed to any status, so each has to be right.
    db_rules.always(
      "status_matches_the_evidence",
      "condition",
      """
        status = (
          select case
            when bool_or(result.outcome = 'failed' and not link.is_stale
              and result.wording_id = condition.wording_id) then 'failing'
            when bool_or(result.outcome = 'failed') then 'stale_failure'
            when bool_or(result.outcome = 'passed' and not link.is_stale
              and result.wording_id = condition.wording_id) then 'passing'
            when count(result.id) > 0 then 'stale'
            when count(*) > 0 then 'not_run'
            else 'unlinked'
          end
          from link left join result on result.id = link.result_id
          where link.condition_id = condition.id)
        """,
    ).ignorable(),
    db_rules.drop("passing_matches_the_evidence").ignorable(),

    // Either of these would get a condition past heir_is_final_later_and_identical.
    db_rules.on_insert("condition_starts_live", "condition", "new.became is null").ignorable(),
    db_rules.on_update("condition_never_moves", "condition", "new.requirement = old.requirement")
      .ignorable(),

    // Account 1's token is ADMIN_TOKEN. A stored one would outlast a change to that setting.
    db.step(
      "admin_has_no_stored_token",
      """
        update account set token_hash = null where id = 1;
        alter table account
          add constraint admin_has_no_stored_token check (id <> 1 or token_hash is null)
        """,
    ).ignorable(),

    // A result with no ran_at ran when it was reported.
    db.step(
      "add_ran_at",
      "alter table result add ran_at timestamptz check (ran_at <= reported_at)",
    ),
    db.step("verify_run_order", run_order_rules),

    // A baseline is a copy of the live rows. It has no foreign key to them, since checking one
    // would lock each, and conflict with every result that arrived meanwhile.
    db.step(
      "create_baseline",
      """
        create table baseline (
          id bigint primary key,
          name text not null unique,
          taken_at timestamptz not null,
          taken_by bigint not null references account,
          requirements bigint not null,
          verified bigint not null,
          conditions bigint not null,
          gaps bigint not null);
        create table baseline_requirement (
          baseline_id bigint not null,
          number bigint not null,
          title text not null,
          is_verified boolean not null,
          primary key (baseline_id, number))
        """,
    ).ignorable(),

    // Wordings and results never change, so a baseline only needs their ids.
    db.step(
      "create_baseline_condition",
      """
        create table baseline_condition (
          baseline_id bigint not null,
          id bigint not null,
          requirement bigint not null,
          wording_id bigint not null,
          status text not null,
          primary key (baseline_id, id));
        create table baseline_link (
          baseline_id bigint not null,
          condition_id bigint not null,
          test text not null,
          result_id bigint,
          is_stale boolean not null,
          primary key (baseline_id, condition_id, test))
        """,
    ).ignorable(),
    db.step("verify_baselines", baseline_rules).ignorable(),
    db.step("add_stale_arrivals", stale_arrival_rules).ignorable(),
    db.step("create_rewording", rewording_history).ignorable(),
    db.step("add_rewording_kind", "alter table rewording add kind text not null default 'recorded'")
      .ignorable(),

    // Those that create_rewording made up are the ones that left the wording as it was.
    db.step(
      "mark_assumed_rewordings",
      """
        update rewording set kind = 'assumed'
        where kind = 'recorded' and former_wording_id = coalesce(
          (select later.former_wording_id from rewording later
            where later.condition_id = rewording.condition_id and later.id > rewording.id
            order by later.id limit 1),
          (select wording_id from condition where condition.id = rewording.condition_id))
        """,
    ).ignorable(),

    // The new wording was first shown between reworded_at and this.
    db.step(
      "add_rewording_shown_by",
      """
        alter table rewording add shown_by timestamptz not null default statement_timestamp();
        update rewording set shown_by = reworded_at;
        create index rewording_by_showing on rewording (shown_by)
        """,
    ).ignorable(),
  ]
}
