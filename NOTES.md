# Notes

## Rules that must always hold
1. When I split a requirement, each of its conditions ends up in exactly one successor.
2. A requirement is verified only when every condition has a passing result against its current
   wording.
3. A retired number is never reused, and always leads me to its successors, however long its history.
4. Splitting or merging never makes up evidence, loses a link or hides a failure.
5. When a limit changes, the evidence from before the change stops counting. Nor does a run that
   began before a recorded rewording ever verify the new wording, singly or in a report, unless an
   unchanged twin would have accepted it.
6. The lead's list has every live condition that isn't passing, and no other.
7. A token that's been replaced is refused, even in a request that was still being sent.
8. A split or a merge never costs me a result that its condition would otherwise have accepted,
   while the wording and the link are unchanged.
9. A pass never replaces a failure that ran at the same time or later, whichever is uploaded first.
10. A baseline shows everything as it stood at one instant, even if a split, merge or result raced
    it, and nothing done later changes what it shows.
11. The list of changes never misses a condition that was reworded, lost a test or stopped passing,
    however it was split or merged meanwhile.
12. A report of a whole run is saved whole or not at all.
13. A report gives no condition two results, even if a split or a merge races it, and never touches
    a condition that its test isn't linked to.

## Other rules
- The team shares everything, so anyone who's signed in can read and change any requirement.
- Anyone who's signed in may report a result. So an engineer, who can't unlink a test that failed,
  can report a pass for it and then unlink it. The history shows who reported each result.
- A test that failed holds its condition back until that same test passes in a later run, or a lead
  unlinks it, even if the condition is reworded or merged meanwhile. A linked test that hasn't run,
  or whose pass is stale, doesn't hold it back.
- Evidence goes stale on any change to the text or the limit, even a looser limit. Changing the
  wording back doesn't revive it.
- A single result whose condition was reworded since its `ran_at` is recorded as a report's would
  be, even if the wording was changed back. Only rewordings whose times were recorded count, so one
  from before its condition was added, or from before an upgrade, otherwise still counts. A twin
  that was added since is therefore an unchanged one, and if it had the test, the run's single pass
  counts and can clear a failure.
- Where twins were folded, a single result may name what any of them said at its `ran_at`, whichever
  it's sent for. One that names an earlier wording is stale even if another twin is unchanged.
- A report's result for a condition that was reworded after its run began names the wording that it
  had then, and is stale from the start. Such a pass never replaces a failure or a current pass, and
  such a failure still holds the condition back. The report's other results aren't affected.
- For a report, being added since the run began counts as being reworded since, in merges too. The
  result names the condition's first wording, unless a twin that's followed had an earlier one. A
  split or a merge doesn't add a condition, and one that was only linked since still counts. So
  does one that an older build added, since nothing recorded when.
- A report of a run from before the upgrade that added reports is stale, though it names the wording
  at the upgrade, unless the condition then held a current result that was reported for it before
  the run began. Nothing recorded when a condition was reworded until then.
- A rewording or a new condition takes effect for runs once the service shows it, and before its
  request returns. A run that begins in between is stale, and a single result may name either wording.
- If such a request is cut off just after it's saved, it gets a 5xx or no answer. Runs that begin
  afterward are then stale for that condition for up to a minute, or until a copy starts or any
  condition is added or reworded, as by sending it again.
- A rewording since a run began is followed through splits and merges. Where twins were folded,
  those that had the test are followed, and the result is current if one of them wasn't reworded. If
  neither had the test, it's stale if either was reworded.
- Two conditions are identical when their text, bounds and unit are the same, apart from spacing and
  Unicode's equivalent spellings. Case matters, as in mA and MA, and units aren't converted. A title
  isn't part of the wording.
- Reviews don't count toward verification, and a rejection doesn't block it. They follow their
  conditions and go stale as results do.
- A condition or a requirement can't be withdrawn. A requirement only retires by a split or a merge,
  so that its number always leads somewhere.
- Unlinking a test drops its result from the condition, so it needs a new one if it's linked again.
  The result stays in the test's history.
- A requirement can't have two identical conditions, so adding or rewording one into a copy of
  another is refused.
- A retired requirement is never verified, and nothing about it can change.
- A merge keeps two conditions that differ only in their limits. To settle on one limit, reword one
  of them before the merge.
- A merge keeps one of a test's results for two twins: a failure if there is one, then a current
  result, then the one that ran later, and then the one that was reported later. Whatever is uploaded
  afterward, for either twin, is only compared with the one that was kept. So a pass from 09:30 clears
  a current failure from 09:00, though the other twin had a stale one from 10:00. And a failure is
  overtaken by the other twin's later pass, though the merge would have kept it if it had come first.
- Baselines are in one order, even if two leads ask at once, and a later one never shows an earlier
  state.
- A baseline can't be named `.` or `..`, and gets 400, since no path could then read it.
- Case matters in a baseline's name, as in a test's, so R1 and r1 are two baselines.
- Other writes may wait while a large split or merge has its turn, for up to 10 s. A write that
  still can't get through gets 503, and can be sent again.
- A baseline makes writes that conflict with each other likelier to be run again. So if several are
  being taken at once while rigs report, a split or a merge may get that 503.
