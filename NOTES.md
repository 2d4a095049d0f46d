# Notes

## Open questions about the spec
- **Can a user take a decision back?** The spec says "always" and "never", so no call does, and a decision that contradicts an earlier one is refused. A wizard that wants undo keeps a copy of the matcher from before the decision.
- **May a user confirm a pair whose kinds are incompatible?** The two rules would collide, so the confirmation is refused.
- **Is an ambiguous field still mapped?** Yes, to its best free candidate, and marked, so that a wizard has something to show while it asks.

## Rules that must always hold
1. No field, of either schema, is mapped twice.
2. Fields whose kinds I declared incompatible are never paired, or offered as runners-up.
3. A pair that I confirmed is in every later proposal.
4. A pair that I rejected never comes back, even as a runner-up.
5. A guess that's too close to call is marked as ambiguous.
6. No field goes missing: each one is either mapped or listed as unmatched.
7. Nothing unconvincing is proposed, and no convincing pair is passed over for worse ones.
