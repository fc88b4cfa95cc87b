# Splitting engineering requirements

This HTTP service keeps the requirements for engine control software in Postgres, along with the
test evidence for them. When a requirement is split in parts, or two are merged, the evidence goes
along only where it still proves the same thing, and the old numbers lead to the new.

Engineers write, reword, split and merge requirements, and say which tests cover them. Test rigs
upload what they found, sometimes hours later. A verification lead lists what still lacks a passing
test, and records how things stand for each release. Every account is an engineer's or a lead's, and
a rig can use either kind. The team shares everything, so anyone who's signed in can read and change
any requirement.

## The words that it uses

- A **requirement** has a number, a title and one or more conditions.
- A **condition** is one thing that can be checked by itself, such as "Fuel is cut off within
  20 ms".
- A **wording** is what a condition says, which is a text and perhaps a limit. Rewording a condition
  gives it another. Identical wordings have the same id.
- A **link** says that a test covers a condition. Tests live in other tools, and are known here by
  their names, such as HIL-204.
- A **result** says that a test passed or failed for one condition. Each link holds one result at
  most, and the others stay in the test's history.
- A **report** is the outcome of a test's whole run. It gives a result to every condition that the
  test is linked to. A result that's sent for just one condition is a **single result**.
- A result is **stale** if its condition has been reworded since it ran, and otherwise it's
  **current**. Any change to the text or the limit does that, even a looser limit, and changing the
  wording back doesn't revive the result. [Late results](#late-results) has the exact rules.
- A requirement is **verified** when each of its conditions holds a current pass and no failure.
- A **review** is someone's approval or rejection of some of a requirement's conditions.
- A split or a merge **retires** the old requirements and their conditions. The new requirements get
  copies of those conditions, under new ids. Whatever isn't retired is **live**.
- **Twins** are conditions of different requirements that have the same wording. A merge **folds**
  them into one, which has the links of both.
- A **baseline** is a record of every live requirement at one instant.

**A title isn't part of a wording.** If "Channel A" and "Channel B" each say "Fuel is cut off",
merging them leaves one condition, which A's test alone can verify. So put "Channel A" in the
condition's text.

## Running it

Build it with `stet build`, and run `tmp/main` with these settings. It creates its own tables, and
any number of copies can share a database.

| Setting | |
|-|-|
| `DATABASE_URL` | A database on Postgres 14 or later |
| `ADMIN_TOKEN` | The token of the first lead, who is account 1. It needs 16 bytes or more. To replace it, change this and restart every copy |
| `HOST`, `PORT` | Where to listen, which is 127.0.0.1:8080 by default |

### An example

Run these commands in one shell, from the project's top. The first few start the service on a new,
empty development database, and wait until it's listening. Its log goes to tmp/example.log.

```sh
stet build
export ADMIN_TOKEN=$(openssl rand -hex 16)
DATA=$(mktemp -d) kit/bin/with-database tmp/main > tmp/example.log 2>&1 &
until curl -sf -o /dev/null 127.0.0.1:8080/healthz; do sleep 1; done
api() { curl -s -w '\n' -H "Authorization: Bearer $ADMIN_TOKEN" "127.0.0.1:8080$@"; }
```

Add a requirement with two conditions, link a test to the first, and send that test's pass. Then
record a baseline.

```sh
api /requirements --json '{"title": "Overspeed protection", "conditions": [
  {"text": "Fuel is cut off", "limit": {"max": 20, "unit": "ms"}},
  {"text": "An overspeed is logged"}]}'
api /conditions/1/tests/HIL-204 -X PUT
api /conditions/1/tests/HIL-204/results --json '{"wording_id": 1, "outcome": "passed"}'
api /baselines --json '{"name": "R1"}'
```

The first reply shows requirement 1 with conditions 1 and 2, which have wordings 1 and 2. The last
has `"verified":0` and `"gaps":1`, since no test covers the logging. Now split the requirement.

```sh
api /requirements/1/split --json '{"into": [
  {"title": "Overspeed cutoff", "conditions": [1]}, {"title": "Logging", "conditions": [2]}]}'
```

The pass went with its condition, which is now condition 3. So requirement 2 has
`"is_verified":true`, while requirement 3, which has condition 4, has `"is_verified":false`. Next, a
run of the test begins, and an engineer tightens the limit before the rig sends its report.

```sh
sleep 1; began=$(date -u +%FT%TZ)
api /conditions/3/wording -X PUT --json '{
  "text": "Fuel is cut off", "limit": {"max": 15, "unit": "ms"}}'
api /tests/HIL-204/results --json '{"outcome": "passed", "ran_at": "'$began'"}'
api /gaps
```

The report's result has `"wording_id":1`, which is the 20 ms that it ran against. So the lead's list
shows condition 3 as `stale`, beside condition 4, which is `unlinked`. Report a new run, and merge
the two requirements again.

```sh
sleep 1
api /tests/HIL-204/results --json '{"outcome": "passed", "ran_at": "'$(date -u +%FT%TZ)'"}'
api /requirements/merge --json '{"requirements": [2, 3], "title": "Overspeed"}'
api /requirements/1
api '/baselines/R1/changes?change=reworded'
kill $!
```

The merge gives requirement 4, whose condition 5 is `passing` at 15 ms. The retired number 1 has
`"successors":[2,3]` and `"leads_to":[4]`. The list of changes has just condition 5, which `was`
condition 1, with `"changes":["moved","reworded"]`. The last command stops the service.

## Routes

Each route needs a bearer token, apart from `GET /healthz`. A list has `items`, and a `next` to pass
as `?after=`.

A write that's sent again within a day, with the same `Idempotency-Key` header, isn't done twice. It
gets the first reply, or 409 `already_done` if that was over 1 MiB. The exception is a request for a
token, which makes a new one each time.

| Route | Body, or what it gives |
|-|-|
| `POST /accounts` | `{name, role}`, where the role is `engineer` or `lead`. For leads only |
| `POST /accounts/:id/token` | A new token, which ends the last one. For leads only, and not for account 1 |
| `POST /requirements` | `{title, conditions: [wording]}` |
| `GET /requirements` | The live ones, or with `?retired=true` the others |
| `GET /requirements/:number` | Its conditions, `is_verified`, `predecessors` and `successors`. `leads_to` has the live requirements that hold its conditions today |
| `PUT /requirements/:number/title` | `{title}` |
| `POST /requirements/:number/conditions` | A wording |
| `POST /requirements/:number/split` | `{into: [{title, conditions: [id]}]}` |
| `POST /requirements/merge` | `{requirements: [number, number], title}` |
| `POST /requirements/:number/reviews` | `{verdict, note?, conditions: [{id, wording_id}]}`, where the verdict is `approved` or `rejected` |
| `GET /requirements/:number/reviews` | Each review, with the conditions for which it's `current` or `stale` |
| `GET /conditions/:id` | Its wording, status and tests, and if it's retired, the condition that it `became` |
| `PUT /conditions/:id/wording` | A wording |
| `PUT`, `DELETE /conditions/:id/tests/:test` | Links or unlinks a test. Only a lead can unlink one that failed |
| `POST /conditions/:id/tests/:test/results` | A single result, `{wording_id, outcome, reference?, ran_at?}`, where the outcome is `passed` or `failed` |
| `POST /tests/:test/results` | A report, `{outcome, ran_at, reference?}` |
| `GET /tests/:test/conditions` | The live conditions that a test covers |
| `GET /tests/:test/results`, `GET /results/:id` | Results as they were reported, with the last upload first |
| `GET /wordings/:id` | A wording, such as the one that a stale result ran against |
| `GET /gaps` | The lead's list: live conditions that aren't passing. It takes `?requirement=` and `?status=` |
| `POST /baselines` | `{name}`, which follows the rule for a test's name. One that's in use gets 409 `name_taken`. For leads only |
| `GET /baselines`, `GET /baselines/:name` | `name`, `taken_at`, `taken_by`, and counts of `requirements`, `verified`, `conditions` and `gaps`, with the newest first |
| `GET /baselines/:name/requirements` | Each one's `number`, `title` and `is_verified` |
| `GET /baselines/:name/conditions`, `GET /baselines/:name/gaps` | Its conditions as they were shown then, or those that weren't passing. They take `?requirement=` and `?status=` |
| `GET /baselines/:name/changes` | `{condition, was, changes}` for each condition that has changed. It takes `?to=` and `?change=` |

A wording is sent as `{text, limit?: {min?, max?, unit?}}`, and its bounds are inclusive. A single
result or a review names the wording that it saw, and gets 409 `wording_changed` if that isn't the
current one. A write to anything retired gets 409 `retired`. [Late results](#late-results) are the
exception to both.

A report gets 409 `not_linked` if its test covers no live condition. Otherwise the reply's `items`
has its results by condition id, each as a single result's reply would show it.

A requirement can have 200 conditions, and a condition 50 tests. A text or a title can have 2,000
bytes and a unit 40, once spacing and Unicode's spellings are evened out, and each can have 20,000
as it's sent. A bound can have six decimal places. A test's name has up to 100 ASCII letters, digits
and `-_.:`.

## A condition's status

A condition has the first of these statuses that fits it.

| Status | When |
|-|-|
| `failing` | A test failed against the current wording |
| `stale_failure` | A test failed before a rewording, and no result has replaced that |
| `passing` | A test passed against the current wording |
| `stale` | A test passed before a rewording |
| `not_run` | It has tests, and none has a result |
| `unlinked` | No test covers it |

So a test that failed holds its condition back until that same test passes in a later run, or a lead
unlinks it, even if the condition is reworded or merged meanwhile. A linked test that hasn't run, or
whose pass is stale, doesn't hold it back.

## Late results

A result may arrive after a later run's, or after its condition has been reworded, split or merged.
Its `ran_at` decides what it then counts for. So send the time when the run **began**, from a clock
that's right.

A `ran_at` is an RFC 3339 time with an offset. It's kept to the microsecond, and shown in UTC. One
that's malformed, or ahead of the database's clock, gets 400. A report has to have one. Without it,
a single result ran when it was reported.

### Which condition gets it

A single result for a retired condition is treated as sent to the live one that it leads to, through
any number of splits and merges, and has that one's `condition_id`. A report goes to the live
conditions that its test is linked to when it arrives, even one that was linked after the run began.

### Whether it arrives stale

Each condition is judged by itself, by what has happened to it since the run began.

| Since the run began | A report's result | A single result |
|-|-|-|
| The condition was reworded, even if that was changed back | is stale, and is recorded for the wording that it had then | is stale in the same way |
| The condition was added | is stale, and is recorded for its first wording | counts |
| The database had the upgrade that added reports | is stale, and is recorded for the wording at the upgrade | counts |

The last row is there because nothing recorded rewordings until that upgrade. It doesn't apply if the
condition then held a current result that was reported for it before the run began. The second row
doesn't apply to a condition that an older build added, since nothing recorded when that was.

All three are followed through splits and merges, which don't themselves add a condition. Where
twins were folded, those that had the test are followed, and the result is current if it would be
for one of them. If neither had the test, it's stale if it would be for either. When it's stale for
both, a twin's earlier wording is recorded in preference to the first wording of one that was added
since.

So a twin that was added after a run began is an unchanged one for a single result, though not for a
report. If it had the test, that run's single pass counts after the merge, and can clear a failure.

A rewording or a new condition takes effect for runs once the service shows it, and before its
request returns. A run that begins in between counts as beginning before it. If such a request is
cut off just after it's saved, it gets a 5xx or no answer. The change then takes up to a minute to
take effect, so runs are stale for that condition until then, or until a copy starts or any
condition is added or reworded, as by sending the request again.

### Which wording a single result may name

It may always name the current wording. With a `ran_at`, it may also name what its condition said at
that time, even before a split or a merge. Where twins were folded, it may name what any of them
said, whichever it's sent for. If the run began while a rewording was taking effect, it may name
either wording. One that names an earlier wording is recorded for that, and is stale even if another
twin is unchanged.

### Whether it replaces the held result

The first row that fits applies, to a single result and to each of a report's.

| When | The link keeps |
|-|-|
| It holds no result | the new one |
| The new one is a stale pass, and the held one is a failure or a current pass | the held one |
| The new one is a failure, and the held one is a stale pass | the new one |
| One of them ran later | that one |
| One is a failure, and the other is a pass | the failure |
| Otherwise | the new one |

A result that's kept out is **overtaken**. It still gets 201, and is in the test's history, but
never changes a status. That reply alone has the held result's id, in `overtaken_by`. After twins
have been folded, the held result is the one that the merge kept, and NOTES.md says which that is.

## Baselines

A baseline records every live requirement as it stood at one instant, without its reviews. It can't
be changed or deleted, and a result that's uploaded afterward never enters it, whenever it ran.

Its changes are against the present, or the baseline that `?to=` names. An unknown one gets 404, and
one that was taken earlier gets 400 `taken_earlier`. Each of its conditions is followed through
splits and merges to the one that was live at the later point. That's the item's `condition`, and
`was` has those that lead to it. Only the two points are compared, and titles and result ids aren't.

If `was` is empty, `changes` is just `added`. Otherwise it has each of these that fits, and a
condition that has none isn't listed.

| Change | The condition |
|-|-|
| `moved` | is in another requirement than some in `was` |
| `folded` | has two or more in `was` |
| `reworded` | has another wording than some in `was` |
| `test_added` | has a test that none in `was` had |
| `test_dropped` | lacks a test that some in `was` had |
| `status_changed` | has another status than some in `was` |
| `regressed` | isn't passing, and some in `was` was |

Each page against the present sees it afresh, so for a release's record, take a baseline and pass it
as `?to=`.

## Speed

These times are from a machine with four cores. With 1,000 conditions, a report took under 1 s, and
about 3 s while an engineer kept splitting and merging them. Large reports that conflict take turns,
so with three rigs sending them back to back as well, one took 13 s. With 10,000 conditions of 3
tests each, a baseline took under 0.2 s while rigs were reporting, and a page of changes under
0.5 s. The time to follow a retired number grows in step with its history.

## Known limits

- **A reply doesn't say that a result is stale.** If the wording was changed and changed back, or a
  report's run is from before the upgrade or the condition, the result names the current wording,
  and looks just like one that counted. Read the condition's status to be sure.
- **An engineer can unlink a test while its failing run waits to be uploaded.** The report then says
  nothing of that condition, and gets 201 for the test's others, or 409 `not_linked` if there are
  none. If another test has passed, the requirement stays verified, even once the link is put back.
- **Linking a test again lets an old pass count.** If a test fails, and a lead unlinks it, and it's
  linked again, a pass that ran before the failure can verify the condition.
- **One engineer can undo another's limit without knowing.** A rewording can't name the wording that
  it saw, so someone who mends a typo may send the old limit back with it, and get 200. No route
  shows who reworded what.
- **Ending a lead's token may not lock them out.** A lead can get a token for any other lead, except
  account 1, and act in their name. That token still works once their own is replaced, and can get
  them a new one. No route lists the accounts, or closes one.
- **A write that got 503 may have been saved,** if the database's connection was lost. Send each
  write with an `Idempotency-Key`, so that it's safe to send again.
- **A baseline's changes ignore a filter that they don't know.** `?requirement=2` gives every
  requirement's changes. `?To=R1` or an empty `?to=` compares with the present, so a script could
  file the wrong record for a release.

## What guards each rule

The numbers are those of NOTES.md's rules that must always hold. There are three kinds of guard.

- What's **proved** holds for every input, of the functions that make the decisions. The proofs stop
  at the SQL, since they can't see what a statement reads or writes, or how long it takes. They take
  from the database that a requirement's conditions have different ids and wordings. A route can
  still refuse what a decision accepts, as when it's retired or over a quota.
- The **database** checks its rules at every commit, whichever route writes. Those in src/rules/
  rely on the writers being serializable, as the server is. Another program that writes at the same
  moment, at a lower level, could get past them.
- The rest is **only tested**. For every rule, that includes that the right rows are loaded, that a
  valid request is saved, and what replies show.

### 1. A split puts each condition in exactly one successor
- **Proved** (src/dealing.stet, src/restructuring.stet): A split is accepted exactly when two or
  more parts, none empty, share out the requirement's conditions. Each condition is then in exactly
  one successor, with its wording, tests and results. A split or a merge sends to be saved just the
  conditions that were decided on, each once, and without reordering them.
- **Database:** A split leads from one requirement to several, and a merge from two to one. Each
  condition of a successor came from a predecessor.
- **Only tested:** A split keeps the conditions in their old order, whichever order a part lists
  them in.

### 2. A verified requirement has a current pass for every condition
- **Proved** (src/evidence.stet, src/requirements.stet): Each condition gets the status in the
  table. A requirement is verified exactly when it has conditions, each holds a current pass, and
  none holds a failure. It's shown as verified exactly when it's live, has conditions, and shows
  them all as `passing`.
- **Database:** A new result is for a live condition that its test is linked to, and ran no later
  than it was reported. Wordings and results never change.
- **Only tested:** A requirement is shown with all of its conditions. A baseline's `is_verified` and
  its count of `verified` are right.

### 3. A retired number is never reused, and leads to its successors
- **Proved** (src/lineage.stet): `leads_to` is worked out as just the live requirements that the
  conditions lead to. Every call checks that each condition was followed to its end, so a line
  that's cut short is a 500 and never a shorter list.
- **Database:** A requirement is never deleted, and its number is never given out again. A condition
  never moves. When its requirement retires, it names an identical one in a later requirement, for
  good.
- **Only tested:** The database finds the end of each condition's line. The reply has the right
  `predecessors`, `successors` and `leads_to`, in under 2 s after 400 splits and merges of 200
  conditions. A retired requirement's links stay as they were.

### 4. A split or a merge makes up no evidence, loses no link and hides no failure
- **Proved** (src/dealing.stet): A merge leaves one condition for each wording, keeps every link,
  and makes up no result. A test that held a failure still holds one, and a current pass only gives
  way to another, or to the same test's failure. Of two results with the same status, the one that
  ran later is kept, and then the one with the later id. Two verified requirements merge into a
  verified one. In a split or a merge, an old condition is matched to the new one that got its
  evidence, and to no other.
- **Database:** A successor's condition starts with the links and reviews that its predecessors had,
  and no others. No failure is hidden, no stale result becomes current, and a current pass is kept
  unless the same test also failed.
- **Only tested:** The right wordings count as identical. A merge keeps a current failure over a
  stale one.

### 5. Evidence from before a change stops counting
- **Proved** (src/evidence.stet): A rewording marks every result as stale, and changes nothing else
  about the tests. No pass that was held counts, even if the wording is changed back, and a
  condition that had a failure still has one. A result that arrives stale never gives a condition a
  current pass, or clears a failure.
- **Proved** (src/late_results.stet, src/results.stet): A result is judged by the outcome that its
  sender gave. Each of a report's is stale exactly if a change was found for its condition. A single
  result without a `ran_at` is judged by the sender's wording, and never arrives stale. One with a
  `ran_at` is judged by the wording and the staleness that were found for it, and that's the
  sender's wording unless it's stale and named the current one. One split or merge doesn't hide a
  change from a late result, except a merge with a twin that had the test and had no such change.
- **Database:** A rewording marks the condition's results and reviews as stale. A review stays so,
  and only a new result for that condition, or a twin's in a merge, makes a test current again. A
  new result is for the current wording, unless it arrives stale, and then it isn't held as current.
- **Only tested:** The time of each rewording and each new condition is recorded, and is after the
  service first showed it and before the reply. The right times are assumed for an older database. A
  `ran_at` is read and passed on correctly, the changes since then are found, and they're followed
  through several splits and merges. A single result may name the right earlier wordings.

### 6. The lead's list has just the live conditions that aren't passing
- **Proved:** Only each condition's status is, as in rule 2.
- **Database:** The status that the list searches is the one that the stored results give.
- **Only tested:** The list has every gap, under each filter and across pages.

### 7. A token that's been replaced is refused
- **Only tested:** Signing in works, a new token ends the last one even during a request, and the
  right callers count as leads.

### 8. A split or a merge never costs a result
- **Proved** (src/evidence.stet, src/late_results.stet): A result is accepted exactly when its test
  is linked, and it names the current wording or arrives stale. One merge doesn't pass on a twin's
  change if the test also covered the other twin, and that had none.
- **Only tested:** A result for a retired condition is saved on the live one, even if it races the
  split or merge.

### 9. A pass never replaces a failure that ran at the same time or later
- **Proved** (src/evidence.stet): An accepted result replaces the held one or is overtaken by it, as
  the table under "Late results" says, and one that's overtaken changes nothing. A new result only
  clears the held failure if it's a current pass that ran later. After a failure is accepted, the
  test holds a failure, or else a current pass that ran later than the new one.
- **Database:** A new result becomes the one that's held for its test exactly when the held one
  doesn't keep it out.
- **Only tested:** Replies show the right `ran_at` and `overtaken_by`.

### 10. A baseline shows one instant, and never changes
- **Database:** Only the transaction that takes a baseline adds to it, and none changes or deletes
  any of it. Its four counts agree with its lists.
- **Only tested:** A baseline copies what was live at one instant, even if a write races it, and
  baselines that race are in the order of what they show.

### 11. The list of changes misses nothing
- **Proved** (src/comparison.stet): A condition's `was` has exactly the baseline's conditions that
  lead to it, and every call checks that each was followed to its end. A condition that's compared
  is listed exactly when a change in the table fits it, and with just those that fit. So another
  wording, a lost test or a lost pass is always listed, unless it was put back before the later
  point.
- **Only tested:** The list goes through every condition, in order, across pages and under
  `?change=`. Each item shows its `was`, and has its `changes` in the table's order.

### 12. A report is saved whole or not at all
- **Only tested:** It is, even if the server crashes or the database's reply is lost.

### 13. A report gives each of its test's conditions one result, and touches no other
- **Database:** Each result is for a live condition that the test is linked to, and is held unless
  the held one keeps it out, as in rules 2 and 9.
- **Only tested:** A report reaches each of its test's live conditions once, even if a split, a
  merge or an unlinking races it.

### Other rules
- **Proved** (src/evidence.stet): A lead can unlink any linked test, and an engineer any whose held
  result isn't a failure.
- **Proved** (src/saving.stet): When one condition is changed, the links to delete and insert add up
  to those that were decided on. That doesn't cover a report, a split or a merge, which save theirs
  another way.
- **Proved** (src/wordings.stet): No time is spent evening out a text, title or unit of over 20,000
  bytes.
- **Only tested:** A change to one link leaves the stored others alone, a new review covers the
  right conditions, and the quotas hold. A body full of oversized texts gets its 400 in time, and a
  large or slow write gets through while results keep arriving. A report for 1,000 conditions takes
  under 10 s, if no other rig is reporting. At 10,000 conditions, a baseline takes under 10 s and
  costs no rig a result, and a page takes under 2 s.

### How it's tested

The tests compare the server with a plain model, as a lead and as an engineer, and send it generated
requests. They race splits, merges, rewordings, reviews, results, reports and baselines, crash it
during a split, a report and a rewording, take large requirements through two real copies, and send
the database bad writes by hand.

To check a change, run `stet prove --thorough`, and then `stet test --thorough --scripts`. The
scripts in slow/ take minutes each, so those commands leave them out. AGENTS.md says where things
are in the code.
