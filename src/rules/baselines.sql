-- A baseline is written once, by the transaction that takes it. These run for each statement and not
-- for each row, since a baseline has tens of thousands.

create function refuse_baseline_change() returns trigger language plpgsql as $$ begin
  perform keep_rule('baseline_is_final', false);
  return null;
end $$;

create trigger is_final before update or delete or truncate on baseline
  execute function refuse_baseline_change();
create trigger is_final before update or delete or truncate on baseline_requirement
  execute function refuse_baseline_change();
create trigger is_final before update or delete or truncate on baseline_condition
  execute function refuse_baseline_change();
create trigger is_final before update or delete or truncate on baseline_link
  execute function refuse_baseline_change();

-- A row's xmin is the transaction that inserted it.
create function verify_baseline_is_new() returns trigger language plpgsql as $$ begin
  perform keep_rule('baseline_is_final', not exists (
    select baseline_id from added
    except
    select id from baseline where xmin = pg_current_xact_id()::xid));
  return null;
end $$;

create trigger is_new after insert on baseline_requirement referencing new table as added
  execute function verify_baseline_is_new();
create trigger is_new after insert on baseline_condition referencing new table as added
  execute function verify_baseline_is_new();
create trigger is_new after insert on baseline_link referencing new table as added
  execute function verify_baseline_is_new();

create function verify_baseline_counts() returns trigger language plpgsql as $$ begin
  perform keep_rule('baseline_counts_agree',
    (new.requirements, new.verified) = (
      select count(*), count(*) filter (where is_verified)
      from baseline_requirement where baseline_id = new.id)
    and (new.conditions, new.gaps) = (
      select count(*), count(*) filter (where status <> 'passing')
      from baseline_condition where baseline_id = new.id));
  return null;
end $$;

create constraint trigger verify_baseline_counts after insert on baseline initially deferred
  for each row execute function verify_baseline_counts();
