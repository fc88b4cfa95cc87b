-- When evidence counts as current. now() is the time that the transaction began, so a row that was
-- stamped with it was written by this one.

create function verify_rewording() returns trigger language plpgsql as $$ begin
  perform keep_rule('rewording_makes_evidence_stale',
    not exists (
      select 1 from link where condition_id = new.id and result_id is not null and not is_stale)
    and not exists (select 1 from review_link where condition_id = new.id and not is_stale));
  return null;
end $$;

create constraint trigger verify_rewording after update on condition initially deferred
  for each row when (new.wording_id <> old.wording_id) execute function verify_rewording();

-- A link is only written as current by the split or merge that adds its condition, which verify_heir
-- checks, or along with its result. So unlinking a test and linking it again can't revive a pass.
create function verify_current_link() returns trigger language plpgsql as $$ begin
  if not exists (
    select 1 from condition source join requirement on requirement.number = source.requirement
    where source.became = new.condition_id and requirement.retired_at = now())
  then
    perform keep_rule('only_a_new_result_is_current', exists (
      select 1 from result
      where id = new.result_id and condition_id = new.condition_id and reported_at = now()));
  end if;
  return null;
end $$;

create constraint trigger verify_current_link after insert or update on link initially deferred
  for each row when (new.result_id is not null and not new.is_stale)
  execute function verify_current_link();

-- Otherwise a failure could be accepted, and never hold anything back.
create function verify_result() returns trigger language plpgsql as $$ begin
  perform keep_rule('new_result_counts', exists (
    select 1 from condition join link on link.condition_id = condition.id
    where condition.id = new.condition_id and condition.became is null
      and condition.wording_id = new.wording_id
      and link.test = new.test and link.result_id = new.id and not link.is_stale));
  return null;
end $$;

create constraint trigger verify_result after insert on result initially deferred
  for each row execute function verify_result();
