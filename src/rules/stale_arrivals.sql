-- A result whose run began before a rewording. It names the wording of that time, and is only ever
-- held as stale.
alter table result add arrived_stale boolean not null default false;

-- These two replace those in run_order.sql. A pass that arrived stale is also kept out by any
-- failure or current pass.
create or replace function keeps_out(held_id bigint, is_stale boolean, other_id bigint)
returns boolean language plpgsql as $$ begin
  return exists (
    select 1 from result held, result other
    where held.id = held_id and other.id = other_id and case
      when is_stale and held.outcome = 'passed' and other.outcome = 'failed' then false
      when other.arrived_stale and other.outcome = 'passed'
        and (held.outcome = 'failed' or not is_stale) then true
      else (coalesce(held.ran_at, held.reported_at), held.outcome = 'failed')
        > (coalesce(other.ran_at, other.reported_at), other.outcome = 'failed') end);
end $$;

create or replace function verify_result() returns trigger language plpgsql as $$ begin
  perform keep_rule('new_result_counts', exists (
    select 1 from condition join link on link.condition_id = condition.id
    where condition.id = new.condition_id and condition.became is null
      and (condition.wording_id = new.wording_id or new.arrived_stale) and link.test = new.test
      and case when link.result_id = new.id then link.is_stale = new.arrived_stale
        else keeps_out(link.result_id, link.is_stale, new.id) end));
  return null;
end $$;
