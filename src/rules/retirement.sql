-- What a split or a merge has to save. These look at the commit that retires a requirement, since
-- its successors are free to change afterward.

-- This fails as a rule from server/db_rules does, so the server logs its name.
create function keep_rule(name text, holds boolean) returns void language plpgsql as $$ begin
  if holds is not true then
    raise 'the transaction would break the rule %', name using errcode = '23R01', constraint = name;
  end if;
end $$;

create function verify_successors() returns trigger language plpgsql as $$ begin
  -- Every condition of a successor came from a predecessor. A split leads from one requirement to
  -- several, and a merge from two to one.
  perform keep_rule('successors_hold_only_their_share', (
    select bool_and(predecessor.retired_by is not distinct from new.retired_by)
      and case new.retired_by
        when 'split' then
          count(distinct source.requirement) = 1 and count(distinct heir.requirement) > 1
        when 'merge' then
          count(distinct source.requirement) = 2 and count(distinct heir.requirement) = 1
      end
    from condition heir
      left join condition source on source.became = heir.id
      left join requirement predecessor on predecessor.number = source.requirement
    where heir.requirement in (
      select share.requirement from condition held join condition share on share.id = held.became
      where held.requirement = new.number)));
  return null;
end $$;

create constraint trigger verify_successors after update on requirement initially deferred
  for each row when (new.retired_by is not null) execute function verify_successors();

create function verify_heir() returns trigger language plpgsql as $$
declare sources bigint[] := array(select id from condition where became = new.became);
begin
  -- The heir has each link as it was, unless a twin had a result that counts for as much. A failure
  -- only gives way to a failure, and a current pass to a failure or another current pass.
  perform keep_rule('heir_keeps_links_and_failures', not exists (
    select 1 from link had where had.condition_id = new.id and not exists (
      select 1 from link kept
      where kept.condition_id = new.became and kept.test = had.test and (
        had.result_id is null
        or (kept.result_id, kept.is_stale) = (had.result_id, had.is_stale)
        or exists (
          select 1 from result ours, result theirs
          where ours.id = had.result_id and theirs.id = kept.result_id and (
            theirs.outcome = 'failed'
            or ours.outcome = 'passed' and (had.is_stale or not kept.is_stale)))))));

  perform keep_rule('heir_has_no_other_evidence', not exists (
    select test, result_id, is_stale from link where condition_id = new.became
    except
    select test, result_id, is_stale from link where condition_id = any(sources)));

  perform keep_rule('heir_has_the_same_reviews', array(
    select (review_id, is_stale) from review_link where condition_id = new.became order by review_id
  ) = array(
    select (review_id, bool_and(is_stale)) from review_link where condition_id = any(sources)
    group by review_id order by review_id));
  return null;
end $$;

create constraint trigger verify_heir after update on condition initially deferred
  for each row when (new.became is not null) execute function verify_heir();
