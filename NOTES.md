# Notes

## Open questions about the spec
- **May samples choose between two exact matches?** Yes, and the match can be clear, as with two columns called `phone`, or `billing.zip` beside `billing_zip`. Names and samples don't disagree there. The alternative is to ask whenever a second exact match exists, so that samples could never settle repeated headers.
- **Do `≠`, `≦` and `≧` count in a saved name?** No, just the five symbols that the ticket lists. So `Age ≦ 18` is still remembered as `Age ≧ 18`. The alternative is that every mathematical symbol counts.

## Rules that must always hold
1. No field, of either schema, is mapped twice.
2. Fields whose kinds I declared incompatible are never paired, or offered as runners-up.
3. A pair that I confirmed on this matcher is in every later proposal.
4. A pair that I rejected on this matcher never comes back, even as a runner-up.
5. A guess that's too close to call is marked as ambiguous.
6. No field goes missing: each one is either mapped or listed as unmatched.
7. Nothing unconvincing is proposed, and no convincing pair is passed over for worse ones.
8. Where a field's candidates differ only in the group that they lie in, it goes under the group that I confirmed for its own, however deep they lie and in whatever order the fields come. A group that has moved is its fields' own.
9. A field never goes to a name with other signs while an otherwise equal candidate with its own signs is free. Where both names have signs, that includes a convincing one beside it whose name differs by a plural, a synonym or an abbreviation. A candidate in another group only wins by its signs if it scores as well without them.
10. A field never goes to its bare name while an otherwise equal name that spells out its own group is free, wherever the two lie. The exceptions are where the rules for groups prefer the bare name's place, and where the two lie under a group that corresponds to the field's own. For a group further out, that only holds side by side.
11. The fields of a moved group stay together wherever its new group has room for them, in whatever order the fields come.
12. No score and no clear match depends on the order of the fields, or on which schema is the source.
13. A match that wins over a free bare name only by spelling out a group further out is never marked clear.
14. A name that spells out a group is never proposed for a field further down while that group has an otherwise equal field of its own, whatever samples either holds. The exceptions are where I rejected that field for the name, and where the name spells out the inner field's own group too. This comes before rules 8 and 11, but with a threshold of 0, rule 7 comes before it.
15. A match that wins over a free, otherwise equal field further out is never marked clear. The exceptions are where the name spells out a group that only the inner field is in, or has a word of one, where the rules for groups prefer that field, and where it wins by its samples or its kind.
16. Adding a sample that stands for no value never changes a proposal.
17. Two phrases that were synonyms still are, whatever groups I add.
18. A memory never makes a decision of mine fail, and never outweighs one.
19. Every saved decision is either recalled or listed with its reason.
20. But for the status `remembered`, a proposal is exactly what I'd get with no memory, by also taking by hand the recalled decisions that haven't fallen.
21. A matcher's memory holds its own decisions, but for those with a path that fits several fields, and every saved one that hasn't fallen, as it was saved. It never holds a guess or a sample, and the order of my decisions doesn't change its text.
22. A field that's skipped is never matched, and never offered as a runner-up or a nearest candidate.
23. A refusal changes nothing.
24. A match that beats an exact match only by samples is never marked clear, unless it's as exact itself.
25. A move never takes a field that's outside the moved group away from its own group's counterpart.
26. A decision is never recalled for a name with other comparison symbols, which are `<`, `>`, `=`, `≤` and `≥`.

## Other rules
- Pairs are taken best first, so a plain match is never broken up to make two doubtful ones. Ties go to the better group, then to the same signs, then to groups whose names share a word, and then to the fields that come first.
- Repeating a decision succeeds, and changes nothing.
- An ambiguous field is still mapped, to its best free candidate, so that a wizard has something to show while it asks.
- A confirmed match scores 1000 and has no runners-up, and its fields aren't offered to others.
- Runners-up are listed however low they score, and may be fields that the proposal maps elsewhere.
- Ambiguity doesn't depend on how many runners-up are listed, and a rival below the threshold still counts.
- Fields with children are matched like any others. A field may be matched at another depth, and whether or not its parent is.
- Unlike kinds that weren't declared incompatible only lower a score. Text and unknown suit any plain value.
- Relatives strengthen or weaken a likeness, but a pair with none of its own gains nothing from its parents or siblings. The order of siblings isn't evidence.
- A missing sample isn't a likeness. Unlike names with nothing else to compare score 84 at most, though they count for a little more than that in their relatives' scores.
- Candidates count as alike if they have the same name but for its signs, and kinds that suit the field equally. Where that name agrees with the field's, samples don't outweigh a group or a sign, unless they contradict the name.
- A candidate that loses on a confirmed group or a move that no tie decides, to a fuller name (but for rule 13) or on its signs is held more than the margin below the winner, so the margin can change its score. One that loses on the names of its groups is only held below it, so the match may be ambiguous. Either is still a second choice.
- Groups correspond by name if they have the same one, a synonym or a plural. Part of a name, as in `billing` and `billing_details`, is enough unless another group holds more of the fields. Names that partly disagree, as `billing_info` and `billing_details` do, only break a tie.
- A group counts for more than a sign, if it was confirmed, corresponds by name or is where the field's own has moved. `billing.total %` goes to `billing.total $`, and not to `shipping.total %`.
- The nearest confirmed or moved group counts first, and then groups that correspond by name, from the nearest outward. A candidate that's directly in the corresponding group beats a like one further down.
- The fields that count towards a move are those directly in the two groups, whose names are the same or differ as a synonym, a plural or an abbreviation does. Half a name, as `name` is of `file_name`, isn't enough. So `buyer{id, contact{name, email}}` hasn't moved to `customer{id, name, email}`, though its `contact` has.
- To move to another group's extra level, a group needs more of its fields than that other one does. To cross into or out of a confirmed group, it needs twice as many.
- Of several places that a group may have moved to, it gets the one with room for most of its fields. Then come one that's under the outer group's counterpart, the closest fit, the same signs and the first. Unless the move hangs on a tie, only a place with as much room can make the fields ambiguous, and it does where their scores are within the margin.
- If only their order tells two places for a move apart, the first is proposed, but the order changes no score. Each move that might have happened brings its fields' other candidates down level with it, which can make a match nearby ambiguous too.
- Where two equal fields of a moved group want the same one, their other candidates are only brought level with it, so the one that's left over keeps a second choice.
- Groups that have moved share a place if it has room for them. One that's left with no room is an extra level. A group outside any counterpart keeps a place that it fills better than the moved group would.
- A moved group's subgroups go with it, unless they have counterparts elsewhere.
- Two groups stop corresponding by name if I reject them, or confirm a field of one outside the other although that holds as good a name. Confirming a field in the place that its group has moved to doesn't count.
- To spell out a group, a name needs all of the group's, before or after the field's, or its synonym, plural or abbreviation. `order_id` doesn't spell out `order_item`, nor `billing_city` `billing_address`. Words that are part of the field's own name don't count, so `order.lines.order_id` still goes to the `order_id` of a table of lines.
- Only a counterpart by name or by confirmation makes the exception for a bare and a fuller name that lie in the same place, and a move doesn't. `order.buyer.id` goes to the `buyer_id` of `row{id, buyer_id, name}`.
- A fuller name counts as otherwise equal if its kind, its signs and its samples suit the field as well as the bare name's do, and any children have the same names. Here too, samples only count if they contradict the name.
- A bare name that loses to the name of the field's own group does nothing for its parents or siblings, even if the fuller one is beside it. So `customer{id, name}` isn't matched with `row{id, name, customer_id, customer_name}`, though its fields are. It counts again if another field takes the fuller name.
- A fuller name counts as taken if another field is sure to get it with a better score. If they only tie for it, the bare name is still held more than the margin below, which can leave it unconvincing.
- An outer field counts as otherwise equal to one further down if it has the same name or a synonym, and any children of the same names, and its kind and signs suit the name as well. For rule 15 its samples have to as well, though they only count if they contradict the name. `order.order_id` counts as the order's own `id` too.
- A field further down is held more than the margin below the threshold for a name that means an outer one, so it makes no match ambiguous. The pair does nothing for its parents or siblings. It still counts towards a move, but isn't room in one.
- A name that spells out several groups means the nearest. If it spells out one and has a word of a nearer one, it means that: `order_item_id` may go to `order.line_items.id`.
- A name that spells out the field's own group also beats one that spells out a group further out, wherever the two lie.
- The name of a nearer group beats that of one further out. And the latter has no lead where that group has a counterpart, or a nearer field of that name: `order_id` means `order.id`, and not `order.item.id`. A fuller name such as `customer_address`, where there's an `address` too, doesn't count as the counterpart of `customer` for this.
- The name of a group further out doesn't win only by that if its own samples or kind put it more than the margin ahead of the bare name, so it can be clear. If the field is itself a group and its match is in doubt, so are those of its fields.
- A bare name or an outer field counts as free unless it's sure to be taken however equal scores are ordered. So a match may be ambiguous although the proposal uses the other.
- If other rules hold a free bare name far below the name of a group further out, that name is lowered until it's too close to call, though not below any rival. With a high threshold that can leave the field unmatched.
- A free field further out is raised to just the margin below the inner one that wins, which keeps its score and is the one that's proposed. With a margin of 0 they tie. If the two are groups, each field of the inner one is in doubt for its namesake in the outer one, with the same exceptions.
- Where other rules hold a free outer field far down, the inner one is lowered until it's too close to call, which can leave the name unmatched: `order{quantity, lines{quantity, sku, price}}` fills `qty`, but not if there's an `order_qty` beside it.
- A name that spells out a group around both the inner and the outer field counts as bare for rule 15: `user_id` is ambiguous between `user.details.id` and `user.details.address.id`.
- An inner field can be clear if the name suits it better than the outer one for a word of its own groups, as `billing_city` suits the `city` of `billing_address`, or if its own samples or kind put it more than the margin ahead. Having the very same name, where the outer field has a synonym, isn't enough.
- Where a bare name and a fuller one each lie under a counterpart of the field's own group, the fuller one only wins if its group corresponds better. Between two places that a move ties on, neither wins.
- A name that's run together with that of the field's own group, as `customerid` is, matches the field. That goes for the group's singular and its synonyms too, but not for an abbreviation, as in `custid`.
- Any of the numbers of a field's groups may stand before its own, from the outermost inward, but none after it. Digits of any script count alike.
- A field with no number of its own isn't given those of its groups, so `contact_1.phone` goes to `contact_2_phone` if there's nothing better, and is clear.
- Names with other numbers are alike if I made the whole names synonyms, as with `["Q1", "Q7"]`.
- A name only spells out a group if it has the group's numbers whole, together and in order.
- Two names are synonyms if they pair up phrase by phrase, however they have to be cut. Where only part of a name is compared, as when it spells out a group, the longest phrase hides any inside it.
- Two groups of synonyms share a phrase if one has its plural, so `["Kunden", "clients"]` joins `customer`, and `["news", "updates"]` joins `["new", "fresh"]`.
- A group's first phrase stands for it, so that phrase's abbreviations and words count for the others too. Of joined groups' first phrases, that of a default group does, or else the first in the alphabet.
- A contraction, as `qty` is of `quantity`, has no Latin, Greek or Cyrillic vowel after its first letter. In other scripts it may be any three or more of a word's letters, in order from the first.
- Signs are counted, so `C+` and `C++` differ, but where they stand in a name doesn't matter.
- A similar name with a field's own signs has to be like the name that it beats, or both like the field's, word for word and in order. A typing slip or an added word isn't enough. Its kind and samples have to suit the field as well, and any children have the same names. A group takes its fields along to it, unless the group has moved to the other. Whether it's convincing goes by the score that the other rules leave it.
- Such a similar name is taken if another field is sure to get it with a better score, by a pair that doesn't lose on its own signs. Where two fields tie for it, both have the name with other signs held below it, which can leave one unmatched.
- A blank name matches nothing by its wording, not even another blank one. Characters that show nothing, such as a byte order mark, count as spaces.
- Only zeros may follow a small number's point or comma, so `1.5` is a shared value, and `1,000` counts as `1`.
- A small number may have `#` or brackets for its signs, as `#1` and `(0.00)` do. Any dash counts as a hyphen in a sample.
- Where a sign stands in a saved name doesn't matter, so `% Rate` is `Rate %`. Where a comparison symbol stands does, so `< 18` isn't `18 <`. And `<=` isn't `≤`. A blank name, or one of punctuation alone, is remembered like any other.
- Only a whole path has to fit one field: in `a{x}, a{y}`, a decision on `a.x` is saved and recalled, and one on `a` isn't.
- A listed decision has its paths as they were spelled when it was taken. It stays listed after it falls, and a contested one isn't recalled when its rival falls.
- A saved decision keeps the formats that its fields had when it was taken, however often it's recalled. Deciding the pair again saves today's. A decision that's refused makes nothing fall.
- A memory is refused if it has anything that this version doesn't know, an empty path, or two decisions on one pair of paths. Its spacing and the order of its decisions make no difference.
- A saved decision doesn't fall while one of its paths fits several fields, whatever I decide or skip. So it's remembered again once there's only one.
- A symbol such as `→` counts as punctuation in a saved name that has letters or digits. A name with neither is told apart by its symbols, so `📞` isn't `📧`.
- Confirming a skipped field as a target that exists is refused as `was_skipped`, whatever else is against the pair.
- A skipped field counts neither for nor against the scores of its siblings and its group, and a skipped group corresponds to none. So skipping a field or a group at the top level gives the others just what they'd get in a file without it.
- A group has moved if it has either with its skipped fields or without them, though they aren't room in the move. So `order.buyer.id` still goes to `customer.id` if I skip the buyer's `name` and `email`.
- A skipped field still keeps the name of its group from having a lead further in: if I skip `order.id`, `order_id` gains none over a bare `id` for `order.item.id`.
- Skipped fields still count where two groups need children of the same names to be alike, and a group whose fields are all skipped is still a group.
- A skip makes a saved confirmation fall whether or not it was recalled, but never a saved rejection. Rejecting a pair with a skipped field is saved like any other rejection.
- A group is listed among a plain field's candidates, however low it scores, unless their kinds were declared incompatible.
- Skipping a field that I've confirmed, or a group with one in it, is refused as `taken`, with that pair.
- A skip is no exception to rule 14: if I skip `order.id`, `order_id` stays unmatched rather than go to `order.lines.id`.
- An exact match may differ in accents, or have its words run together, but has the same signs. A blank name has none. Of two exact matches, one with the field's own comparison symbols and decimals is the more exact. A group can be the exact match of a plain field, unless their kinds were declared incompatible.
- An exact match that loses only by samples is raised to just the margin below the winner, whatever else holds it down. That can make the match of its other field ambiguous too.
- A field isn't room for a group to stay in if I can't confirm the pair, or if it's needed by a field directly in the outer group, or in a subgroup that both schemas have there. Room at either end of a move stops it.
- Where a group has room to stay, it doesn't correspond to a namesake inside another group either. It still does to one that stands beside the counterpart, as `order.customer` does to `customer`.
- A word doesn't set a field's group apart if any group around its match has it. A name with such a word is convincing if it is before any rule holds it down, and it's raised to just the margin below the match.
- A field's own name counts towards how often its path has a group, so `product.product_id` still goes to `product_product_id`. Of two names that both have a group too often, the one that has it less often wins.
- For rules 14 and 15, a name only spells out a group that lies in others of the same name if it has them all. So in `manager{name, manager{name}}`, `manager_name` means `manager.name` and `manager_manager_name` means the inner one, and neither is proposed for the other field.
- An amount in brackets may have its signs, or one word, inside or outside them. A word is anything with a letter before its first digit, such as `US$` or `m2`.
