# Notes

## Open questions about the spec
- **Can a user take a decision back?** The spec says "always" and "never", so no call does, and a decision that contradicts an earlier one is refused. A wizard that wants undo keeps a copy of the matcher from before the decision.
- **May a user confirm a pair whose kinds are incompatible?** The two rules would collide, so the confirmation is refused.
- **Is an ambiguous field still mapped?** Yes, to its best free candidate, and marked, so that a wizard has something to show while it asks.

## Rules that must always hold
1. No field, of either schema, is mapped twice.
2. Fields whose kinds I declared incompatible are never paired, or offered as runners-up.
3. A pair that I confirmed is in every later proposal.
4. A pair that I rejected never comes back, even as a runner-up.
5. A guess that's too close to call is marked as ambiguous.
6. No field goes missing: each one is either mapped or listed as unmatched.
7. Nothing unconvincing is proposed, and no convincing pair is passed over for worse ones.

## Other rules
- Pairs are taken best first, so a plain match is never broken up to make two doubtful ones. Ties go to the fields that come first.
- Repeating a decision succeeds, and changes nothing.
- A confirmed match scores 1000 and has no runners-up, and its fields aren't offered to others.
- Runners-up are listed however low they score, and may be fields that the proposal maps elsewhere.
- Ambiguity doesn't depend on how many runners-up are listed, and a rival below the threshold still counts.
- Fields with children are matched like any others. A field may be matched at another depth, and whether or not its parent is.
- Unlike kinds that weren't declared incompatible only lower a score. Text and unknown suit any plain value.
- Relatives strengthen or weaken a likeness, but a pair with none of its own gains nothing from its parents or siblings. The order of siblings isn't evidence.
- A blank name matches nothing by its wording, not even another blank one.
- Samples that are blank, `null`, `n/a`, `nan` or `-` are ignored. Shared numbers of one or two characters aren't evidence.
