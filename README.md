# Splitting engineering requirements

An HTTP service on Postgres that keeps requirements, each made of separately checkable conditions.
When a requirement is split or two are merged, tests and reviews follow the conditions that they
cover, identical conditions fold into one, and the old numbers lead to the new. When a condition's
text or limit changes, its evidence goes stale. A baseline records it all for a release, and lists
what has changed since. NOTES.md has the rules and the open questions.

**Identical conditions fold whatever their requirements' titles are.** If "Channel A" and "Channel
B" each say "Fuel is cut off", merging them leaves one condition, which A's test alone can verify.
So put "Channel A" in the condition's text.

## Running it

Build it with `stet build`, and run `tmp/main` with these settings. It creates its own tables, and
any number of copies can share a database.

| Setting | |
|-|-|
| `DATABASE_URL` | A database on Postgres 14 or later |
| `ADMIN_TOKEN` | The token of the first lead, who is account 1. It needs 16 bytes or more. To replace it, change this and restart every copy |
| `HOST`, `PORT` | Where to listen, which is 127.0.0.1:8080 by default |

To try it on a development database:

    export ADMIN_TOKEN=$(openssl rand -hex 16)
    kit/bin/with-database tmp/main &

Then, once it's listening:

    api() { curl -s -w '\n' -H "Authorization: Bearer $ADMIN_TOKEN" "127.0.0.1:8080$@"; }

    # Requirement 1 has conditions 1 and 2, and a test passes the first.
    api /requirements --json '{"title": "Overspeed protection", "conditions": [
      {"text": "Fuel is cut off after an overspeed", "limit": {"max": 20, "unit": "ms"}},
      {"text": "An overspeed is logged"}]}'
    api /conditions/1/tests/HIL-204 -X PUT
    api /conditions/1/tests/HIL-204/results --json '{"wording_id": 1, "outcome": "passed"}'

    # Record that for a release.
    api /baselines --json '{"name": "R1"}'

    # Requirement 2 gets the test, and is verified. Requirement 3 isn't.
    api /requirements/1/split --json '{"into": [
      {"title": "Overspeed cutoff", "conditions": [1]}, {"title": "Logging", "conditions": [2]}]}'

    # A tighter limit makes the pass stale, so the lead's list has both conditions.
    api /conditions/3/wording -X PUT --json '{
      "text": "Fuel is cut off after an overspeed", "limit": {"max": 15, "unit": "ms"}}'
    api /gaps

    # Merge them again. Number 1 now leads to 4.
    api /requirements/merge --json '{"requirements": [2, 3], "title": "Overspeed"}'
    api /requirements/1

    # Both conditions have moved twice since R1, but only one was reworded.
    api '/baselines/R1/changes?change=reworded'

## Routes

Each needs a bearer token, apart from `GET /healthz`. A list has `items`, and a `next` to pass as
`?after=`.

A write that's sent again within a day, with the same `Idempotency-Key` header, isn't done twice. It
gets the first reply, or 409 `already_done` if that was over 1 MiB. The exception is a request for a
token, which makes a new one each time.

| Route | Body, or what it gives |
|-|-|
| `POST /accounts` | `{name, role}`, where the role is `engineer` or `lead`. For leads only |
| `POST /accounts/:id/token` | A new token, which ends the last one. For leads only, and not for account 1 |
| `POST /requirements` | `{title, conditions: [wording]}` |
| `GET /requirements` | The live ones, or with `?retired=true` the others |
| `GET /requirements/:number` | Its conditions, `is_verified`, `predecessors` and `successors`. `leads_to` has the live requirements that hold its conditions today |
| `PUT /requirements/:number/title` | `{title}` |
| `POST /requirements/:number/conditions` | A wording |
| `POST /requirements/:number/split` | `{into: [{title, conditions: [id]}]}` |
| `POST /requirements/merge` | `{requirements: [number, number], title}` |
| `POST /requirements/:number/reviews` | `{verdict, note?, conditions: [{id, wording_id}]}`, where the verdict is `approved` or `rejected` |
| `GET /requirements/:number/reviews` | Each review, with the conditions for which it's `current` or `stale` |
| `GET /conditions/:id` | Its wording, status and tests, and if it's retired, the condition that it `became` |
| `PUT /conditions/:id/wording` | A wording |
| `PUT`, `DELETE /conditions/:id/tests/:test` | Links or unlinks a test. Only a lead can unlink one that failed |
| `POST /conditions/:id/tests/:test/results` | `{wording_id, outcome, reference?, ran_at?}`, where the outcome is `passed` or `failed` |
| `POST /tests/:test/results` | `{outcome, ran_at, reference?}`, which reports a whole run |
| `GET /tests/:test/conditions` | The live conditions that a test covers |
| `GET /tests/:test/results`, `GET /results/:id` | Results as they were reported, with the last upload first |
| `GET /wordings/:id` | A wording, such as the one that a stale result ran against |
| `GET /gaps` | The lead's list: live conditions that aren't passing. It takes `?requirement=` and `?status=` |
| `POST /baselines` | `{name}`, which follows the rule for a test's name. One that's in use gets 409 `name_taken`. For leads only |
| `GET /baselines`, `GET /baselines/:name` | `name`, `taken_at`, `taken_by`, and counts of `requirements`, `verified`, `conditions` and `gaps`, with the newest first |
| `GET /baselines/:name/requirements` | Each one's `number`, `title` and `is_verified` |
| `GET /baselines/:name/conditions`, `GET /baselines/:name/gaps` | Its conditions as they were shown then, or those that weren't passing. They take `?requirement=` and `?status=` |
| `GET /baselines/:name/changes` | `{condition, was, changes}` for each condition that has changed. It takes `?to=` and `?change=` |

A wording is `{text, limit?: {min?, max?, unit?}}`, and its bounds are inclusive. A single result
or a review names the wording that it saw, and gets 409 `wording_changed` if that isn't the current
one. But a result with a `ran_at` may name the one that its condition had then, even before a split
or a merge. If the condition has been reworded since, the result is stale whichever it names, and is
recorded for the earlier one.

A result's `ran_at` is when its run began, as an RFC 3339 time with an offset. It's kept to the
microsecond, and shown in UTC. One that's malformed, or ahead of the database's clock, gets 400.
Without it, a single result ran when it was reported.

A condition holds one result for each test. A new result replaces it, unless the held one ran later.
For the same instant, a failure beats a pass, and otherwise the new one wins. A stale pass never
keeps out a failure. A result that's kept out still gets 201, and is in the test's history, but
never changes a status. That reply alone has the held result's id, in `overtaken_by`.

A result for a retired condition is treated as sent to the live one that it leads to, through any
number of splits and merges, and has that one's `condition_id`. Any other write to anything retired
gets 409 `retired`.

| A condition's status (the first that fits) | |
|-|-|
| `failing` | A test failed against the current wording |
| `stale_failure` | A test failed before a rewording, and no result has replaced that |
| `passing` | A test passed against the current wording |
| `stale` | A test passed before a rewording |
| `not_run` | It has tests, and none has a result |
| `unlinked` | No test covers it |

A requirement can have 200 conditions, and a condition 50 tests. A text or a title can have 2,000
bytes and a unit 40, once spacing and Unicode's spellings are evened out, and each can have 20,000
as it's sent. A bound can have six decimal places. A test's name has up to 100 ASCII letters, digits
and `-_.:`.

## Reporting a whole run

`POST /tests/:test/results` records a result for each live condition that the test is linked to, or
gets 409 `not_linked` if there's none. The reply's `items` has them all, by condition id, each as a
single result's reply would show it. They're saved together, and each is held or overtaken on its
own.

**A run doesn't count for a wording that came after it began.** If a condition has been reworded
since `ran_at`, even before a split or a merge, its result names the earlier wording and is stale.
So is the result for a condition that has been added since, which names its first wording. Such a
pass is also overtaken by any failure or current pass. So send the time when the run began, from a
clock that's right. An older database doesn't say when its conditions were reworded, so a run from
before the upgrade may be stale too (NOTES.md).

With 1,000 conditions, on four cores, a report took under 1 s, and about 3 s while an engineer kept
splitting and merging them. Large reports that conflict take turns, so with three rigs sending them
back to back as well, one took 13 s.

## Baselines

A baseline records every live requirement as it stood at one instant, without its reviews. It can't
be changed or deleted, and a result that's uploaded afterward never enters it, whenever it ran.

Its changes are against the present, or the baseline that `?to=` names. An unknown one gets 404, and
one that was taken earlier gets 400 `taken_earlier`. Each of its conditions is followed through
splits and merges to the one that was live at the later point. That's the item's `condition`, and
`was` has those that lead to it. Only the two points are compared, and titles and result ids aren't.

If `was` is empty, `changes` is just `added`. Otherwise it has each of these that fits, and a
condition that has none isn't listed.

| Change | The condition |
|-|-|
| `moved` | is in another requirement than some in `was` |
| `folded` | has two or more in `was` |
| `reworded` | has another wording than some in `was` |
| `test_added` | has a test that none in `was` had |
| `test_dropped` | lacks a test that some in `was` had |
| `status_changed` | has another status than some in `was` |
| `regressed` | isn't passing, and some in `was` was |

Each page against the present sees it afresh, so for a release's record, take a baseline and pass it
as `?to=`.

With 10,000 conditions of 3 tests each, on four cores, a baseline took under 0.2 s while rigs were
reporting, and a page of changes under 0.5 s.

## What's proved, and what isn't

**Proved,** of the functions that make the decisions (src/evidence.stet, src/dealing.stet,
src/comparison.stet and src/rewordings.stet):
- A split is accepted exactly when two or more parts, none empty, share out the requirement's
  conditions. Each condition is then in exactly one successor, with its wording, tests and results.
- A requirement is verified exactly when it has conditions, each holds a current pass, and none
  holds a failure. Each condition gets the status in the table.
- A merge leaves one condition for each wording, keeps every link to a test, and makes up no result.
  Two verified requirements merge into a verified one.
- After a merge, a test that held a failure still holds one. A current pass only gives way to
  another, or to the same test's failure. Of two results with the same status, the one that ran
  later is kept, and then the one with the later id.
- In a split or a merge, an old condition is matched to the new one that got its evidence, and to
  no other.
- A rewording marks every result as stale, and changes nothing else about the tests. No pass that
  was held counts, even if the wording is changed back, and a condition that had a failure still has
  one.
- A result is accepted exactly when its test is linked, and it names the current wording or arrives
  stale, as it does if its run began before a rewording. It then replaces the held one or is
  overtaken by it, as described above, and one that's overtaken changes nothing.
- A new result only clears the held failure if it's a current pass that ran later. After a failure
  is accepted, the test holds a failure, or else a current pass that ran later than the new one.
- A result that arrives stale never gives a condition a current pass, or clears a failure.
- One split or merge doesn't hide a rewording from a late result, or an addition from a late report.
  The exception is a merge with an identical condition that had no such change, and that had the test
  by the time of the merge. Finding the changes, and following them through several splits and
  merges, are only tested.
- A lead can unlink any linked test, and an engineer any whose held result isn't a failure. So an
  engineer can unlink a test that failed, once a pass has replaced that.
- In a baseline's changes, a condition's `was` has exactly the baseline's conditions that lead to it.
- A condition that's compared is listed exactly when a change in the table fits it, and with just
  those that fit. So another wording, a lost test or a lost pass is always listed, unless it was put
  back before the later point.

**Proved,** of the code around them:
- A split or a merge sends to be saved just the conditions that were decided on, each once, and
  without reordering them.
- A single result is judged by the outcome that its sender gave. Without a `ran_at`, it's judged by
  the sender's wording too, and never arrives stale. With one, it's stale exactly if a rewording was
  found, and one that names an earlier wording is never judged by another. Which earlier wordings it
  may name is only tested.
- Each result that a report sends to be judged has its sender's outcome, and is stale exactly if a
  rewording or an addition was found for its condition. That every condition gets its result, and
  holds the right one afterward, isn't proved. The tests and the database check that.
- When one condition is changed, the links to delete and insert add up to those that were decided
  on. That doesn't cover a report, a split or a merge, which save theirs another way.
- A requirement is shown as verified exactly when it's live, has conditions, and shows them all as
  `passing`. That doesn't cover a baseline's `is_verified` or its count of `verified`.
- `leads_to` is worked out as just the live requirements that the conditions lead to.
- No time is spent evening out a text, title or unit of over 20,000 bytes.

The proofs stop at the SQL, since they can't see what a statement reads or writes, or how long it
takes. They also take from the database that a requirement's conditions have different ids and
wordings. A route can still refuse what a decision accepts, as when it's retired or over a quota.

For `was` and `leads_to`, every call checks that each condition was followed to its end, so a line
that's cut short is a 500 and never a shorter list.

**Checked by the database at every commit,** whichever route writes:
- A requirement is never deleted, and its number is never given out again.
- A condition never moves. When its requirement retires, it names an identical one in a later
  requirement, for good.
- A split leads from one requirement to several, and a merge from two to one. Each condition of a
  successor came from a predecessor.
- A successor's condition starts with the links to tests and reviews that its predecessors had, and
  no others. No failure is hidden, no stale result becomes current, and a current pass is kept
  unless the same test also failed.
- A rewording marks the condition's results and reviews as stale. A review stays so, and only a new
  result for that condition, or an identical one's in a merge, makes a test current again.
- A new result is for a live condition that its test is linked to, and ran no later than it was
  reported. It's for the current wording, unless it arrives stale, and then it isn't held as current.
  It becomes the one that's held for its test exactly when the held one doesn't keep it out.
- The status that the lead's list searches is the one that the stored results give.
- Wordings and results never change.
- Only the transaction that takes a baseline adds to it, and none changes or deletes any of it. Its
  four counts agree with its lists.

The checks in src/rules/ rely on the writers being serializable, as the server is. Another program
that writes at the same moment, at a lower level, could get past them.

**Only tested:**
- That the lead's list has every gap, under each filter and across pages.
- That a valid request is saved, and that the right rows are loaded.
- That a result for a retired condition is saved on the live one, even if it races the split or
  merge.
- That a report reaches each of its test's live conditions once, even if a split, a merge or an
  unlinking races it, and that it's saved whole or not at all.
- That a report for 1,000 conditions takes under 10 s, if no other rig is reporting.
- That the database finds the end of each condition's line, and that a retired number takes under
  2 s after 400 splits and merges of 200 conditions. The time grows in step with the history.
- That the time of each rewording and each new condition is recorded, that it's after the service
  first showed it and before the reply, and what's assumed of an older database's.
- Reading `ran_at`, passing it on to be judged, and showing it and `overtaken_by`.
- That a split keeps the conditions in their old order, whichever order a part lists them in.
- That a body full of oversized texts gets its 400 in time.
- That a requirement is shown with all of its conditions, and the rest of what replies show,
  including `predecessors`, `successors`, and putting `leads_to` and `was` in the reply.
- That a change to one link leaves the stored others alone, and that a retired requirement's links
  stay as they were.
- Which wordings are identical, which conditions a new review covers, and that a merge keeps a
  current failure over a stale one.
- Signing in, that a new token ends the last one, who counts as a lead, and the quotas.
- That a large or slow write gets through while results keep arriving.
- That a baseline copies what was live at one instant, even if a write races it, and that baselines
  that race are in the order of what they show.
- Which of a baseline's requirements are verified.
- That the list of changes goes through every condition, in order, across pages and under `?change=`,
  and the order of an item's `changes`.
- That at 10,000 conditions a baseline takes under 10 s and costs no rig a result, and a page takes
  under 2 s.

The tests compare the server with a plain model, as a lead and as an engineer, and send it generated
requests. They race splits, merges, rewordings, reviews, results, reports and baselines, crash it
during a split, a report and a rewording, take large requirements through two real copies, and send
the database bad writes by hand.
