# Notes

## Open questions
SPEC.md is silent on these. Each has the answer that the service gives today.

1. **One test passes and another fails: is the condition met?** No. A test that failed holds its
   condition back until that same test passes or a lead unlinks it, even if the condition is
   reworded or merged meanwhile. A linked test that hasn't run, or whose pass is stale, doesn't hold
   it back.
2. **Does evidence go stale only when a limit changes?** It goes stale on any change to the text or
   the limit, even a looser limit. Changing the wording back doesn't revive it.
3. **When are two conditions identical?** When their text, bounds and unit are the same, apart from
   spacing and Unicode's equivalent spellings. Case matters, as in mA and MA, and units aren't
   converted. A title isn't part of the wording, so a condition has to make sense by itself.
4. **Do reviews count toward verification?** No, and a rejection doesn't block it. They follow
   their conditions and go stale as results do.
5. **Can a condition or a requirement be withdrawn?** No. A requirement only retires by a split or
   a merge, so that its number always leads somewhere.
6. **Who may report a result?** Anyone who's signed in. So an engineer, who can't unlink a test that
   failed, can report a pass for it and then unlink it. The history shows who reported each result.
   Reporting could be kept to a role for test rigs.

## Rules that must always hold
1. When I split a requirement, each of its conditions ends up in exactly one successor.
2. A requirement is verified only when every condition has a passing result against its current
   wording.
3. A retired number is never reused, and always leads me to its successors.
4. Splitting or merging never makes up evidence, loses a link or hides a failure.
5. When a limit changes, the evidence from before the change stops counting.
6. The lead's list has every live condition that isn't passing, and no other.
7. A token that's been replaced is refused, even in a request that was still being sent.
8. A split or a merge never costs me a result that its condition would otherwise have accepted, while
   the wording and the link are unchanged.
9. A pass never replaces a failure that ran at the same time or later, whichever is uploaded first.

## Other rules
- The team shares everything, so anyone who's signed in can read and change any requirement.
- Unlinking a test drops its result from the condition, so it needs a new one if it's linked again.
  The result stays in the test's history.
- A requirement can't have two identical conditions, so adding or rewording one into a copy of
  another is refused.
- A retired requirement is never verified, and nothing about it can change.
- A merge keeps two conditions that differ only in their limits. To settle on one limit, reword one
  of them before the merge.
- If a test has results for both of two folded conditions, one is kept: a failure if there is one,
  then a current result, then the one that ran later, and then the one that was reported later.
- Other writes may wait while a large split or merge has its turn, for up to 10 s. A write that still
  can't get through gets 503, and can be sent again.
