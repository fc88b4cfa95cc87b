# Reviews

## 2027-01-08, of commit 0c377c8

One bug, which takes a long history to show. I found no lost data, and no verdict that breaks
NOTES.md's rules.

### What I tried
All of it was over HTTP, against the built program on Postgres 15 with four cores.

- 120 random histories of links, rewordings, splits, merges, single results and late reports, against
  a model of my own. Every held result, status and `overtaken_by` agreed, as did the lead's list.
- Two rigs, two engineers and a lead at once, with the server killed five times and each request
  sent again with its key. Each report was saved once and whole, and each baseline was whole.
- Odd times, bounds, Unicode, names and queries. A stranger, an engineer on a lead's routes, an ended
  token, and one key used for another body, test or account.
- 10,000 conditions with three tests each, a report for all 10,000 (3.6 s), 150 reviews of 200
  conditions, a 200-way split, and a database that the build before reports had written.

### Bug: a retired number with a long history gets 504, and not its successors
**Input.** On an empty database, add a requirement with 200 conditions. Split it into two halves and
merge those again, 400 times. Wait a minute, since it only shows once Postgres has analyzed the
tables by itself. Then send `GET /requirements/1`.

**The right answer** is 200, with `leads_to: [1201]`. SPEC.md and rule 3 say that a retired number
always leads to its successors. It should take about a second, since a baseline's changes follow the
same 200 lines in 0.5 s.

**What it did.** 504, "the request took too long", after 30 s. It did so every time, and after a
restart too. The time jumps, rather than growing with the history:

| Rounds of a split and a merge | 100 | 200 | 300 | 400 |
|-|-|-|-|-|
| `GET /requirements/1` | 0.08 s | 0.21 s | 19.5 s | 504 |

Few teams will restructure one requirement that often. But once the database holds that many retired
conditions, a much shorter history is slow too. Number 1126, which is 25 rounds from the live one,
took 2.2 s. An unrelated requirement of 200 conditions took 1 s after 10 rounds, where one of 100
took 0.02 s.

### For the owner to decide
I saw each of these. README.md or NOTES.md allows them, but they could hurt a user.

1. **A run can verify a limit that didn't exist when it began** (open question 3). HIL-204 fails a
   condition at 20 ms, and a new run begins. The condition is reworded to 15 ms, and merged with a new
   15 ms twin that's been linked to HIL-204 since. The run's pass then clears the failure, and the
   requirement is verified at 15 ms. Without the twin, it would stay `stale_failure`. A late report
   also verifies a 15 ms condition that was simply added and linked. I'd settle this one first.
2. **A single result isn't held to its `ran_at`, though a report is.** A pass that ran before 20 ms
   became 15 ms verifies 15 ms if it names the new `wording_id`. A rig's script that looks that id up
   at upload time would do just this.
3. **A late failure is lost if it's sent singly, and kept if it's in a report.** A run begins, the
   text gains a full stop, and another test passes. The run's failure, with the `wording_id` that it
   saw, gets 409 `wording_changed`, and the requirement stays verified. As a report, it makes the
   condition `stale_failure`.
4. **Reports can take more than the ticket's 10 s, even if they share no condition.** Eight rigs each
   sent one report, for a different 1,000 conditions, while a ninth sent ten single results a second
   for yet others. The last two took 11.5 s and 13 s, where one alone takes 0.4 s. With four rigs
   reporting back to back and four sending single results, one took 15.5 s and one got 503.
5. **Nothing in a report's reply says that a result is stale.** If the wording was changed and changed
   back, or the run is from before the upgrade (open question 2), the item names the current wording,
   and looks just like one that counted. The condition is `stale`.

I also saw these, which you've already decided, and they're as README.md and NOTES.md say. A failure
that's late for a merge loses to its twin's later pass. A pass between two twins' failures can clear
both. An engineer can pass a failed test and then unlink it. One of two tests is enough after a
rewording. Channel A's test verifies Channel B once they fold.
