# Notes

## Rules that must always hold
README.md says what guards each of these, under the same numbers.

1. When I split a requirement, each of its conditions ends up in exactly one successor.
2. A requirement is verified only when every condition has a passing result against its current
   wording.
3. A retired number is never reused, and always leads me to its successors, however long its history.
4. Splitting or merging never makes up evidence, loses a link or hides a failure.
5. When a limit changes, the evidence from before the change stops counting. Nor does a run that
   began before a recorded rewording ever verify the new wording, singly or in a report, unless an
   unchanged twin would have accepted it.
6. The lead's list has every live condition that isn't passing, and no other.
7. A token that's been replaced is refused, even in a request that was still being sent.
8. A split or a merge never costs me a result that its condition would otherwise have accepted,
   while the wording and the link are unchanged.
9. A pass never replaces a failure that ran at the same time or later, whichever is uploaded first.
10. A baseline shows everything as it stood at one instant, even if a split, merge or result raced
    it, and nothing done later changes what it shows.
11. The list of changes never misses a condition that was reworded, lost a test or stopped passing,
    however it was split or merged meanwhile.
12. A report of a whole run is saved whole or not at all.
13. A report gives no condition two results, even if a split or a merge races it, and never touches
    a condition that its test isn't linked to.

## Other rules
These are the ones that neither SPEC.md nor README.md gives. Those for late results are in
README.md.

- Anyone who's signed in may report a result. So an engineer, who can't unlink a test that failed,
  can report a pass for it and then unlink it. The history shows who reported each result.
- Unlinking a test drops its result from the condition, so it needs a new one if it's linked again.
  The result stays in the test's history.
- Two wordings are identical when their text, bounds and unit are the same, apart from spacing and
  Unicode's equivalent spellings. Case matters, as in mA and MA, and units aren't converted.
- A requirement can't have two identical conditions, so adding or rewording one into a copy of
  another is refused.
- A merge keeps two conditions that differ only in their limits. To settle on one limit, reword one
  of them before the merge.
- A merge keeps one of a test's results for two twins: a failure if there is one, then a current
  result, then the one that ran later, and then the one that was reported later. Whatever is
  uploaded afterward, for either twin, is only compared with the one that was kept. So a pass from
  09:30 clears a current failure from 09:00, though the other twin had a stale one from 10:00. And a
  failure is overtaken by the other twin's later pass, though the merge would have kept it if it had
  come first.
- Reviews don't count toward verification, and a rejection doesn't block it. They follow their
  conditions and go stale as results do.
- A condition or a requirement can't be withdrawn. A requirement only retires by a split or a merge,
  so that its number always leads somewhere, and it's never verified once it has.
- Baselines are in one order, even if two leads ask at once, and a later one never shows an earlier
  state.
- Case matters in the name of a test or a baseline, so R1 and r1 are two baselines. One named `.` or
  `..` gets 400, since no path could then read it.
- Other writes may wait while a large split or merge has its turn, for up to 10 s. A write that
  still can't get through gets 503, and can be sent again. A split or a merge is likelier to get
  that if several baselines are being taken at once while rigs report.
