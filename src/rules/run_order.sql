-- Which of a test's results a condition holds, when they don't arrive in the order that they ran.

-- The held result stays if it ran later, or if it's a failure and the other is a pass at the same
-- instant. But a stale pass never keeps out a failure.
create function keeps_out(held_id bigint, is_stale boolean, other_id bigint) returns boolean
language plpgsql as $$ begin
  return exists (
    select 1 from result held, result other
    where held.id = held_id and other.id = other_id
      and (coalesce(held.ran_at, held.reported_at), held.outcome = 'failed')
        > (coalesce(other.ran_at, other.reported_at), other.outcome = 'failed')
      and not (is_stale and held.outcome = 'passed' and other.outcome = 'failed'));
end $$;

-- This replaces the one in staleness.sql, under which every new result had to count.
create or replace function verify_result() returns trigger language plpgsql as $$ begin
  perform keep_rule('new_result_counts', exists (
    select 1 from condition join link on link.condition_id = condition.id
    where condition.id = new.condition_id and condition.became is null
      and condition.wording_id = new.wording_id and link.test = new.test
      and case when link.result_id = new.id then not link.is_stale
        else keeps_out(link.result_id, link.is_stale, new.id) end));
  return null;
end $$;

-- A link may be replaced by deleting it and inserting another, so this looks at both kinds of write.
create function verify_replacement() returns trigger language plpgsql as $$ begin
  perform keep_rule('later_run_is_kept', not keeps_out(old.result_id, old.is_stale, (
    select result_id from link where condition_id = old.condition_id and test = old.test)));
  return null;
end $$;

create constraint trigger verify_replacement after update or delete on link initially deferred
  for each row when (old.result_id is not null) execute function verify_replacement();
