-- When each condition was reworded, and the wording that it had until then. A trigger keeps this,
-- so that it's whole even while an older build shares the database.
create table rewording (
  id bigserial,
  condition_id bigint not null references condition,
  former_wording_id bigint not null references wording,
  reworded_at timestamptz not null,
  primary key (condition_id, id));
create index rewording_by_time on rewording (reworded_at);

-- The time isn't now(), since a transaction may wait for its turn after it has begun.
create function note_rewording() returns trigger language plpgsql as $$ begin
  insert into rewording (condition_id, former_wording_id, reworded_at)
  values (old.id, old.wording_id, statement_timestamp());
  return null;
end $$;

create trigger note_rewording after update on condition
  for each row when (new.wording_id <> old.wording_id) execute function note_rewording();

-- Earlier rewordings left no record. So each live condition counts as reworded at the last moment
-- when it could have been: when it got the first of its own results that are still current, or now.
insert into rewording (condition_id, former_wording_id, reworded_at)
select id, wording_id, coalesce((
  select min(result.reported_at) from link join result on result.id = link.result_id
  where link.condition_id = condition.id and result.condition_id = condition.id
    and not link.is_stale), statement_timestamp())
from condition where became is null;
