# Notes

## Open questions about the spec
- **Can a user take a decision back?** The spec says "always" and "never", so no call does, and a decision that contradicts an earlier one is refused. A wizard that wants undo keeps a copy of the matcher from before the decision.
- **May a user confirm a pair whose kinds are incompatible?** The two rules would collide, so the confirmation is refused.
- **Is an ambiguous field still mapped?** Yes, to its best free candidate, and marked, so that a wizard has something to show while it asks.
- **Which counts for more, a group or a sign?** The group, if it was confirmed or corresponds by name. `billing.total %` goes to `billing.total $`, and not to `shipping.total %`.
- **Which groups correspond by their names?** Those with the same name, a synonym or a plural. Part of a name, as in `billing` and `billing_details`, is enough unless another group holds more of the fields. Names that partly disagree, as `billing_info` and `billing_details` do, only break a tie.
- **Is a group that has no counterpart an extra level, or one that was moved and renamed?** It's taken for an extra level. So `order.item.id` goes to a free `order.id`, and not to `product.id`, until `item` is confirmed as `product`.
- **What spells out a group?** All of the group's name, before or after the field's, or its synonym, plural or abbreviation. `order_id` doesn't spell out `order_item`, so nor does `billing_city` spell out `billing_address`, and those are left to the scores.
- **Does the name of a group further out count?** Yes, so `customer.details.id` goes to `customer_id`. But a nearer group's name beats it, and it doesn't count where a field nearer to that group has the name: `order_id` means `order.id`, and not `order.item.id`.

## Rules that must always hold
1. No field, of either schema, is mapped twice.
2. Fields whose kinds I declared incompatible are never paired, or offered as runners-up.
3. A pair that I confirmed is in every later proposal.
4. A pair that I rejected never comes back, even as a runner-up.
5. A guess that's too close to call is marked as ambiguous.
6. No field goes missing: each one is either mapped or listed as unmatched.
7. Nothing unconvincing is proposed, and no convincing pair is passed over for worse ones.
8. Where a field's candidates differ only in the group that they lie in, it goes under the group that I confirmed for its own, however deep they lie and in whatever order the fields come.
9. A field never goes to a name with other signs while an otherwise equal candidate with its own signs is free.
10. A field never goes to its bare name while an otherwise equal name that spells out its group stands free beside it, unless the two lie under a group that corresponds to its own.

## Other rules
- Pairs are taken best first, so a plain match is never broken up to make two doubtful ones. Ties go to the better group, then to the same signs, then to groups whose names share a word, and then to the fields that come first.
- Repeating a decision succeeds, and changes nothing.
- A confirmed match scores 1000 and has no runners-up, and its fields aren't offered to others.
- Runners-up are listed however low they score, and may be fields that the proposal maps elsewhere.
- Ambiguity doesn't depend on how many runners-up are listed, and a rival below the threshold still counts.
- Fields with children are matched like any others. A field may be matched at another depth, and whether or not its parent is.
- Unlike kinds that weren't declared incompatible only lower a score. Text and unknown suit any plain value.
- Relatives strengthen or weaken a likeness, but a pair with none of its own gains nothing from its parents or siblings. The order of siblings isn't evidence.
- Candidates count as alike if they have the same name but for its signs, and kinds that suit the field equally. Where that name agrees with the field's, samples don't outweigh a group or a sign, unless they contradict the name.
- A candidate that loses on a confirmed group, to a fuller name or on its signs is held more than the margin below the winner, so the margin can change its score. One that loses on the names of its groups is only held below it, so the match may be ambiguous. Either is still a second choice.
- The nearest confirmed group counts first, and then groups that correspond by name, from the nearest outward. A candidate that's directly in the corresponding group beats a like one further down.
- Two groups stop corresponding by name if I reject them, or confirm a field of one outside the other although that holds as good a name.
- A fuller name counts as otherwise equal if its kind, its signs and its samples suit the field as well as the bare name's do, and any children have the same names. Here too, samples only count if they contradict the name.
- A name that's run together with that of the field's own group, as `customerid` is, matches the field.
- Signs are counted, so `C+` and `C++` differ, but where they stand in a name doesn't matter. Between candidates in different groups, a sign only helps one that already scores as well.
- A blank name matches nothing by its wording, not even another blank one.
- Samples that are blank, `null`, `n/a`, `nan` or `-` are ignored. Shared numbers of one or two characters aren't evidence.
