# Notes

## Open questions about the spec
There are none.

## Rules that must always hold
1. No field, of either schema, is mapped twice.
2. Fields whose kinds I declared incompatible are never paired, or offered as runners-up.
3. A pair that I confirmed on this matcher is in every later proposal.
4. A pair that I rejected on this matcher never comes back, even as a runner-up.
5. A guess that's too close to call is marked as ambiguous.
6. No field goes missing: each one is either mapped or listed as unmatched.
7. Nothing unconvincing is proposed, and no convincing pair is passed over for worse ones.
8. Where a field's candidates differ only in the group that they lie in, it goes under the group that I confirmed for its own, however deep they lie and in whatever order the fields come. A group that has moved is its fields' own.
9. A field never goes to a name with other signs while an otherwise equal candidate with its own signs is free. Where both names have signs, that includes a convincing one beside it whose name differs by a plural, a synonym or an abbreviation. A candidate in another group only wins by its signs if it scores as well without them.
10. A field never goes to its bare name while an otherwise equal name that spells out its own group is free, wherever the two lie. The exceptions are where the rules for groups prefer the bare name's place, and where the two lie under a group that corresponds to the field's own. For a group further out, that only holds side by side.
11. The fields of a moved group stay together wherever its new group has room for them, in whatever order the fields come.
12. No score and no clear match depends on the order of the fields, or on which schema is the source.
13. A match that wins over a free bare name only by spelling out a group further out is never marked clear.
14. A name that spells out a group is never proposed for a field further down while that group has an otherwise equal field of its own, whatever samples either holds. The exceptions are where I rejected that field for the name, and where the name spells out the inner field's own group too. This comes before rules 8 and 11, but with a threshold of 0, rule 7 comes before it.
15. A match that wins over a free, otherwise equal field further out is never marked clear. The exceptions are where the name spells out a group that only the inner field is in, or has a word of one, where the rules for groups prefer that field, and where it wins by its samples or its kind.
16. Adding a sample that stands for no value never changes a proposal.
17. Two phrases that were synonyms still are, whatever groups I add.
18. A memory never makes a decision of mine fail, and never outweighs one.
19. Every saved decision is either recalled or listed with its reason.
20. But for the status `remembered`, a proposal is exactly what I'd get with no memory, by also taking by hand the recalled decisions that haven't fallen.
21. A matcher's memory holds its own decisions, but for those with a path that fits several fields, and every saved one that hasn't fallen, as it was saved. It never holds a guess or a sample, and the order of my decisions doesn't change its text.
22. A field that's skipped is never matched, and never offered as a runner-up or a nearest candidate.
23. A refusal changes nothing.
24. A match that beats an exact match only by samples is never marked clear, unless it's as exact itself.
25. A move never takes a field that's outside the moved group away from its own group's counterpart. The exception is where a subgroup in the move corresponds by name to a group outside it that has no nearer namesake.
26. A decision is never recalled for a name with other comparison symbols, which are `<`, `>`, `=`, `≤` and `≥`.

## Other rules
README.md gives the main rules for each of these topics.

### Proposals and decisions
- Pairs are taken best first, so a plain match is never broken up to make two doubtful ones. Ties go to the better group, then to the same signs, then to groups whose names share a word, and then to the fields that come first.
- An ambiguous field is still mapped, to its best free candidate. Ambiguity doesn't depend on how many runners-up are listed, and a rival below the threshold still counts.
- Runners-up are listed however low they score. They may be fields that the proposal maps elsewhere, or groups that are listed for a plain field.
- A confirmed match has no runners-up, and repeating a decision succeeds and changes nothing.
- Fields with children are matched like any others. A field may be matched at another depth, and whether or not its parent is. The order of siblings isn't evidence.
- Unlike kinds that weren't declared incompatible only lower a score. Text and unknown suit any plain value.

### Names
- A blank name matches nothing by its wording, not even another blank one, and has no exact match. Characters that show nothing, such as a byte order mark, count as spaces.
- A contraction, as `qty` is of `quantity`, has no Latin, Greek or Cyrillic vowel after its first letter. In other scripts it may be any three or more of a word's letters, in order from the first.
- Two names are synonyms if they pair up phrase by phrase, however they have to be cut. Where only part of a name is compared, as when it spells out a group, the longest phrase hides any inside it.
- A group of synonyms has its first phrase stand for it, so that phrase's abbreviations and words count for the others too. Of joined groups' first phrases, that of a default group does, or else the first in the alphabet.
- Any of the numbers of a field's groups may stand before its own, from the outermost inward, but none after it. Digits of any script count alike.
- An exact match may have its words run together. Of two exact matches, one with the field's own comparison symbols and decimals is the more exact. A group can be the exact match of a plain field.

### Samples
- A missing sample isn't a likeness. Unlike names with nothing else to compare score 84 at most, though they count for a little more than that in their relatives' scores.
- Only zeros may follow a small number's point or comma, so `1.5` is a shared value, and `1,000` counts as `1`. Its signs may be `#` or brackets, as in `#1` and `(0.00)`. Any dash counts as a hyphen in a sample.
- An amount in brackets may have its signs, or one word, inside or outside them. A word is anything with a letter before its first digit, such as `US$` or `m2`.

### Which candidates are otherwise equal
- Wherever a rule compares two candidates whose names agree with the field's, their samples only count if they contradict the name. Any children of the two have to have the same names.
- For groups and signs, two candidates are alike if they have the same name but for its signs, and their kinds suit the field equally.
- A fuller name is otherwise equal to a bare one if its kind, its signs and its samples suit the field as well.
- An outer field is otherwise equal to one further down if it has the same name or a synonym, and its kind and signs suit the name as well. For rule 15 its samples have to as well. `order.order_id` counts as the order's own `id` too.
- A similar name with a field's own signs has to be like the name that it beats, or both like the field's, word for word and in order. A typing slip or an added word isn't enough. Its kind and samples have to suit the field as well.

### Groups
- Groups correspond by name if they have the same one, a synonym or a plural. Part of a name, as in `billing` and `billing_details`, is enough unless another group holds more of the fields. Names that partly disagree, as `billing_info` and `billing_details` do, only break a tie.
- Two groups stop corresponding by name if I reject them, or confirm a field of one outside the other although that holds as good a name. Confirming a field in the place that its group has moved to doesn't count.
- The nearest confirmed or moved group counts first, and then groups that correspond by name, from the nearest outward. A candidate that's directly in the corresponding group beats a like one further down.
- Any such group counts for more than a sign, so `billing.total %` goes to `billing.total $`, and not to `shipping.total %`.
- A candidate that loses on the names of its groups is only held just below the winner, so the match may be ambiguous. One that loses on a confirmed group or a move that no tie decides, to a fuller name (but for rule 13) or on its signs is held more than the margin below, so the margin can change its score. Either is still a second choice.
- Where groups partly disagree, a word doesn't set the field's group apart if any group around its match has it. A name with such a word is convincing if it is before any rule holds it down.

### Moved groups
- The fields that count towards a move are those directly in the two groups, whose names are the same or differ as a synonym, a plural or an abbreviation does. Half a name, as `name` is of `file_name`, isn't enough. So `buyer{id, contact{name, email}}` hasn't moved to `customer{id, name, email}`, though its `contact` has.
- To move to another group's extra level, a group needs more of its fields than that other one does. To cross into or out of a confirmed group, it needs twice as many.
- Of several places that a group may have moved to, it gets the one with room for most of its fields. Then come one that's under the outer group's counterpart, the closest fit, the same signs and the first. Unless the move hangs on a tie, only a place with as much room can make the fields ambiguous, and it does where their scores are within the margin.
- A tie only brings the other candidates down level with a move's pairs. That goes for each move that might have happened, which can make a match nearby ambiguous too. It also goes for two equal fields of a moved group that want the same one, so the one that's left over keeps a second choice.
- Groups that have moved share a place if it has room for them. One that's left with no room is an extra level. A group outside any counterpart keeps a place that it fills better than the moved group would.
- A moved group's subgroups go with it, unless they have counterparts elsewhere.
- Room to stay, at either end of a move, stops it. It also keeps the group from corresponding to a namesake inside another group, though not to one that stands beside the counterpart, as `order.customer` corresponds to `customer`. A field isn't room if I can't confirm the pair, or if it's needed by a field directly in the outer group, or in a subgroup that both schemas have there.

### Names that spell out a group
- To spell out a group, a name needs all of the group's, before or after the field's, or its synonym, plural or abbreviation, with the group's numbers whole, together and in order. `order_id` doesn't spell out `order_item`, nor `billing_city` `billing_address`. Words that are part of the field's own name don't count, so `order.lines.order_id` still goes to the `order_id` of a table of lines.
- A name that's run together with that of the field's own group, as `customerid` is, matches the field. That goes for the group's singular and its synonyms too.
- A name that spells out several groups means the nearest. If it spells out one and has a word of a nearer one, it means that: `order_item_id` may go to `order.line_items.id`.
- The name of a nearer group beats that of one further out, and that of the field's own group does so wherever the two lie.
- The name of a group further out doesn't beat a bare name where that group has a counterpart, or a nearer field of that name, even a skipped one: `order_id` means `order.id`, and not `order.item.id`. A fuller name such as `customer_address`, where there's an `address` too, doesn't count as the counterpart of `customer` for this.
- A bare name only keeps its field from a fuller one in the same place if that's a counterpart by name or by confirmation, and not by a move. `order.buyer.id` goes to the `buyer_id` of `row{id, buyer_id, name}`. Where each lies under a counterpart of the field's own group, the fuller one only wins if its group corresponds better. Between two places that a move ties on, neither wins.
- A bare name that loses to the name of the field's own group does nothing for its parents or siblings, even if the fuller one is beside it. So `customer{id, name}` isn't matched with `row{id, name, customer_id, customer_name}`, though its fields are. It counts again if another field takes the fuller name.
- A fuller name is taken if another field is sure to get it with a better score. So is a similar name with the field's own signs, by a pair that doesn't lose on its own signs. Where two fields only tie for such a name, both have their other candidate held more than the margin below it, which can leave one unmatched.
- A pair whose name means another field, by rule 14, does nothing for its parents or siblings. It still counts towards a move, but isn't room in one.
- A field's own name counts towards how often its path has a group, so `product.product_id` still goes to `product_product_id`. Of two names that both have a group too often, the one that has it less often wins.
- For rules 14 and 15, a name only spells out a group that lies in others of the same name if it has them all. So in `manager{name, manager{name}}`, `manager_name` means `manager.name` and `manager_manager_name` means the inner one, and neither is proposed for the other field.

### Signs
- Signs are counted, so `C+` and `C++` differ, but where they stand in a name doesn't matter, in a memory either.
- Whether a similar name with a field's own signs is convincing goes by the score that the other rules leave it. A group takes its fields along to it, unless the group has moved to the other.

### Matches that are asked about
- For rules 13 and 15, a bare name or an outer field is free unless it's sure to be taken however equal scores are ordered. So a match may be ambiguous although the proposal uses the other.
- For the same rules, a match wins by its own samples or kind if those put it more than the margin ahead, and it can then be clear. So can an inner field that the name suits better for a word of its own groups, as `billing_city` suits the `city` of `billing_address`. Having the very same name, where the outer field has a synonym, isn't enough.
- A name that spells out a group around both the inner and the outer field counts as bare for rule 15: `user_id` is ambiguous between `user.details.id` and `user.details.address.id`.
- If a group's match is in doubt by rule 13, so are those of its fields. By rule 15, each field of the inner group is in doubt for its namesake in the outer one, with the same exceptions.
- A rival that's raised ends just the margin below the winner, which keeps its score and is the one that's proposed. With a margin of 0, an inner field and an outer one tie. An exact match is raised whatever else holds it down, which can make the match of its other field ambiguous too.
- Where other rules hold a free bare name or a free outer field far down, the winner is lowered until it's too close to call, though not below any rival. That can leave it unmatched, above all with a high threshold: `order{quantity, lines{quantity, sku, price}}` fills `qty`, but not if there's an `order_qty` beside it.

### Skips
- A skip that's refused as `taken` names the confirmed pair. Confirming a skipped field as a target that exists is refused as `was_skipped`, whatever else is against the pair.
- A skipped group corresponds to none, but a group whose fields are all skipped is still a group.
- A group has moved if it has either with its skipped fields or without them, though they aren't room in the move. So `order.buyer.id` still goes to `customer.id` if I skip the buyer's `name` and `email`.
- A skip never makes a saved rejection fall. Rejecting a pair with a skipped field is saved like any other rejection.

### Memories
- Where a comparison symbol stands in a saved name matters, so `< 18` isn't `18 <`, and `<=` isn't `≤`.
- A name with neither letters nor digits is told apart by its symbols, so `📞` isn't `📧`. A blank name, or one of punctuation alone, is remembered like any other.
- Only a whole path has to fit one field: in `a{x}, a{y}`, a decision on `a.x` is saved and recalled, and one on `a` isn't.
- A listed decision has its paths as they were spelled when it was taken. It stays listed after it falls, and a contested one isn't recalled when its rival falls.
- A saved decision keeps the formats that its fields had when it was taken, however often it's recalled. Deciding the pair again saves today's.
- A memory is refused if it has anything that this version doesn't know, an empty path, or two decisions on one pair of paths. Its spacing and the order of its decisions make no difference.
