# Reviews

## 2027-01-08, of commit 0c377c8

One bug, which takes a long history to show. I found no lost data, and no verdict that breaks
NOTES.md's rules.

### What I tried
All of it was over HTTP, against the built program on Postgres 15 with four cores.

- 120 random histories of links, rewordings, splits, merges, single results and late reports, against
  a model of my own. Every held result, status and `overtaken_by` agreed, as did the lead's list.
- Two rigs, two engineers and a lead at once, with the server killed five times and each request
  sent again with its key. Each report was saved once and whole, and each baseline was whole.
- Odd times, bounds, Unicode, names and queries. A stranger, an engineer on a lead's routes, an ended
  token, and one key used for another body, test or account.
- 10,000 conditions with three tests each, a report for all 10,000 (3.6 s), 150 reviews of 200
  conditions, a 200-way split, and a database that the build before reports had written.

### Bug: a retired number with a long history gets 504, and not its successors
**Input.** On an empty database, add a requirement with 200 conditions. Split it into two halves and
merge those again, 400 times. Wait a minute, since it only shows once Postgres has analyzed the
tables by itself. Then send `GET /requirements/1`.

**The right answer** is 200, with `leads_to: [1201]`. SPEC.md and rule 3 say that a retired number
always leads to its successors. It should take about a second, since a baseline's changes follow the
same 200 lines in 0.5 s.

**What it did.** 504, "the request took too long", after 30 s. It did so every time, and after a
restart too. The time jumps, rather than growing with the history:

| Rounds of a split and a merge | 100 | 200 | 300 | 400 |
|-|-|-|-|-|
| `GET /requirements/1` | 0.08 s | 0.21 s | 19.5 s | 504 |

Few teams will restructure one requirement that often. But once the database holds that many retired
conditions, a much shorter history is slow too. Number 1126, which is 25 rounds from the live one,
took 2.2 s. An unrelated requirement of 200 conditions took 1 s after 10 rounds, where one of 100
took 0.02 s.

### For the owner to decide
I saw each of these. README.md or NOTES.md allows them, but they could hurt a user.

1. **A run can verify a limit that didn't exist when it began** (open question 3). HIL-204 fails a
   condition at 20 ms, and a new run begins. The condition is reworded to 15 ms, and merged with a new
   15 ms twin that's been linked to HIL-204 since. The run's pass then clears the failure, and the
   requirement is verified at 15 ms. Without the twin, it would stay `stale_failure`. A late report
   also verifies a 15 ms condition that was simply added and linked. I'd settle this one first.
2. **A single result isn't held to its `ran_at`, though a report is.** A pass that ran before 20 ms
   became 15 ms verifies 15 ms if it names the new `wording_id`. A rig's script that looks that id up
   at upload time would do just this.
3. **A late failure is lost if it's sent singly, and kept if it's in a report.** A run begins, the
   text gains a full stop, and another test passes. The run's failure, with the `wording_id` that it
   saw, gets 409 `wording_changed`, and the requirement stays verified. As a report, it makes the
   condition `stale_failure`.
4. **Reports can take more than the ticket's 10 s, even if they share no condition.** Eight rigs each
   sent one report, for a different 1,000 conditions, while a ninth sent ten single results a second
   for yet others. The last two took 11.5 s and 13 s, where one alone takes 0.4 s. With four rigs
   reporting back to back and four sending single results, one took 15.5 s and one got 503.
5. **Nothing in a report's reply says that a result is stale.** If the wording was changed and changed
   back, or the run is from before the upgrade (open question 2), the item names the current wording,
   and looks just like one that counted. The condition is `stale`.

I also saw these, which you've already decided, and they're as README.md and NOTES.md say. A failure
that's late for a merge loses to its twin's later pass. A pass between two twins' failures can clear
both. An engineer can pass a failed test and then unlink it. One of two tests is enough after a
rewording. Channel A's test verifies Channel B once they fold.

## 2027-01-08, a second look, of commit cbc24b1

One new bug, which only lasts a few milliseconds. I found no lost data. The bug above is still there
(`GET /requirements/1` took 20 s this time), but on the same history a single result, a late report
and a page of changes each took about 2 s or less.

### What I tried
I ran the built program over HTTP, on Postgres 15 with four cores, and looked where the first review
didn't. The largest sets of links were inserted with psql.

- 100 random histories against a model of my own, for reviews, `predecessors`, `successors`,
  `leads_to`, and the changes between every two baselines, in pages of 1 to 5. All agreed, and no
  baseline or retired condition changed afterward.
- Cutting the database's connections over 1,000 times, often just after a commit, during reports,
  splits, merges and baselines. No report or baseline was partial, and no report with a key was saved
  twice.
- A dump and restore, an upgrade straight from the first release (4cb5087), and four copies starting
  at once on an empty database that had an unusual time zone, date style and isolation level.
- An old database: 10,000 conditions, 2.7 million results, 10,000 reviews and 100 baselines. Then
  every requirement was split and merged 15 more times. No page that I timed took over 0.7 s.
- Baselines while four rigs sent reports, with and without four engineers, and 100 reports of 100
  conditions at once. None was refused, or took over 3 s.
- 1,000 conditions that each held 50 results. A report took 1 s. Splitting 200 of them, with 100
  reviews and a rig reporting, took 15 s but got through.
- The edges of bounds and times, SQL's own words as names, and odd queries.

### Bug: a run that begins while a rewording is being saved verifies the new limit
**Input.** Link HIL-204 to a condition of at most 20 ms. Send the `PUT` that makes it 15 ms. Until
that returns, keep reading the clock and then `GET /conditions/:id`. Take the last time whose `GET`
still showed 20 ms, and report a pass for HIL-204 with that `ran_at`.

**The right answer** is `stale`. The service was still showing 20 ms after the run began, and
README.md says that a run doesn't count for a wording that came after it began (also rule 5).

**What it did.** The condition was `passing` at 15 ms, in 99 of 100 tries. The run has to begin in
the last 1 to 5 ms of the rewording. Racing it with large splits and reports only stretched that to
11 ms. So it will be rare, and a rig whose clock is a second fast is the greater risk.

### For the owner to decide
I saw each of these, and the first three leave a requirement verified after its test failed. No
written rule forbids them.

1. **An engineer can unlink a test while its failing run waits to be uploaded.** Two tests cover a
   condition, and one has passed. The other begins a run, and an engineer unlinks it. Its report of a
   failure gets 201 for its other conditions, and says nothing of this one. That stays verified, even
   once the test is linked again. Rigs upload hours late, so I'd settle this one first.
2. **Linking a test again lets an old pass count.** A test fails, a lead unlinks it, and an engineer
   links it again. A report of a pass that ran *before* the failure then verifies the requirement.
3. **A limit can be verified though the last run against it failed.** A test fails 15 ms at 10:00.
   The limit becomes 20 ms, passes at 11:00, and goes back to 15 ms. A single pass for 15 ms from
   09:00 is rightly overtaken. But upload a failure from 08:00, and the same pass then verifies 15 ms.
4. **One engineer can undo another's limit without knowing.** One tightens 20 ms to 15 ms. Another,
   who read it earlier, mends a typo and sends 20 ms with it, and gets 200. Unlike a result or a
   review, a rewording can't name the wording that it saw, and no route shows who reworded what.
5. **Ending a lead's token may not lock them out.** A lead can get any other lead's token, except
   account 1's, and take a baseline in their name. That token still works once their own is replaced,
   and can get them a new one. No route lists the accounts, or closes one.
6. **A write that got 503 may have been saved,** if the database's connection was lost. Of 137 reports
   without a key that got one, 86 were saved. NOTES.md only mentions the 503 that can be sent again.
7. **A baseline's changes ignore a filter that they don't know.** `?requirement=2`, which its gaps and
   conditions take, gives every requirement's changes. `?To=R1` or an empty `?to=` compares with the
   present, so a script could file the wrong record for a release.
