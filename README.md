# colmatch
An import wizard has to guess which column of an incoming file belongs in which field of its own. This Stet package makes that guess. You describe the fields of the file, which is the *source*, and the fields that you want, which are the *target*. Either may be nested. The package compares their names, their sample values and their structure, and proposes a mapping. It says which matches your user should be asked about, revises the proposal as they answer, and can remember their answers for the next file.

It uses no files, clock or network, and the same input always gives the same answer.

Read as far as [Calls and options](#calls-and-options) to use it. The rest says [how matches are chosen](#how-matches-are-chosen), what its [limits](#limits) are, and [what's proved](#whats-proved) or [only tested](#whats-only-tested).

## Getting started
In your own project, add the package with `stet add PATH/TO/THIS/FOLDER local/colmatch`. Then put this program in src/main.stet, and run it with `stet run src/main.stet`. To try it in this folder instead, run `stet run demo/first_import.stet`.

```stet
import local/colmatch { Field, Matcher, Options }

fn main() {
  incoming: List<Field> = [
    Field { name: "Surname", samples: ["Lee", "Berg"] },
    Field { name: "Contact", samples: ["ann@example.com"] },
    Field { name: "Tel 1", samples: ["+47 555 01 001"] },
    Field { name: "Tel 2", samples: ["+47 555 01 002"] },
  ]

  customer: List<Field> = [
    Field { name: "last_name", kind: :text },
    Field { name: "email", kind: :text, samples: ["eva@example.net"] },
    Field { name: "phone", kind: :text, samples: ["+46 555 01 004"] },
  ]

  wanted: List<Field> = [Field { name: "customer", kind: :record, children: customer }]
  var matcher = Matcher(incoming, wanted, Options { incompatible: [(:unknown, :record)] })
  show(matcher)

  matcher.confirm(matcher.pair(["Tel 2"], ["customer", "phone"]))
  show(matcher)
}

fn show(matcher: Matcher) {
  for found in matcher.propose().matches {
    from = matcher.source().label(found.pair.source)
    to = matcher.target().label(found.pair.target)

    // Ask the user about an ambiguous match before you import anything by it.
    Console.print("{from} -> {to} ({found.status})")
  }
}
```

It prints two proposals. Either `Tel` could be the phone, so that match is ambiguous until one of them is confirmed.

```text
Surname -> customer.last_name (clear)
Contact -> customer.email (clear)
Tel 1 -> customer.phone (ambiguous)
Surname -> customer.last_name (clear)
Contact -> customer.email (clear)
Tel 2 -> customer.phone (confirmed)
```

demo/main.stet is a longer example, which shows evidence, runners-up and unmatched fields.

## Describing the fields
A `Field` has a `name`, and may have a `kind`, `samples` and `children`. A field with children is called a *group*. The kinds are `text`, `integer`, `decimal`, `boolean`, `date`, `time`, `timestamp`, `binary`, `record`, `list` and `unknown`.

**Samples only help where both fields have some,** so give your target fields a few typical values too. In the example, `Contact` goes to `email` only because both hold e-mail addresses.

Each schema's fields are numbered from 0, each before its children, and a `Pair { source, target }` holds two such ids. So blank and repeated names are fine.

## Reading a proposal
`propose()` returns the `matches`, the `unmatched_sources` and the `unmatched_targets`. No field is matched twice. Each match has a `pair`, a `score` and a `status`. Scores run from 0 to 1000. They rank guesses, and aren't probabilities.

| Status | Meaning |
|-|-|
| `clear` | No other candidate of either field comes close. It's still a guess, so let the user see it |
| `ambiguous` | One of the two fields has another candidate that scores within the margin, or higher. Ask the user |
| `confirmed` | The user has confirmed it on this matcher |
| `remembered` | The user confirmed it for an earlier file |

A field's *candidates* are the pairs with it that the user could still confirm, without going against a remembered decision that still stands. A match lists the best of them as its runners-up, in `other_targets` and `other_sources`.

An unmatched field has its id in `field`, its `nearest` candidates and the first `reason` that fits.

| Reason | Meaning |
|-|-|
| `skipped` | It's a source field that the user has skipped |
| `unconvincing` | No candidate reached the threshold |
| `ambiguous` | Other fields took those that did, and its best two are too close to call |
| `outbid` | Other fields took those that did, and it had one clear favorite |

Each match and candidate also has `evidence`, which scores its `name`, `kind`, `values`, `children`, `parent` and `siblings`. A part is none where there was nothing to compare. If one of the [rules below](#how-matches-are-chosen) held the pair down, the evidence has that score as its `ceiling`. If one raised the pair so that its rival is asked about, it has that score as its `floor`.

## Confirming and rejecting
When the user answers, call `confirm(pair)` or `reject(pair)`, and then propose again. A confirmed pair is in every later proposal, and a rejected one never comes back. Other matches can change too, since one answer says something about the fields around it.

Decisions are final. To offer undo, keep a copy of the matcher from before each one, which is cheap.

## Skipping a field
For a wizard's "Don't import" choice, skip the source field by its id:

```stet
matcher.skip(matcher.source().find(["Tel 1"]))
```

It's then listed among the unmatched sources as `skipped`, with no nearest candidates. It's nobody's candidate, so it takes no target and makes no match ambiguous. Skipping a group skips every field in it, however deep, but skipping a field doesn't skip its group. Skipping it again changes nothing.

Confirming a pair with a skipped field is refused as `was_skipped`, and rejecting one works as usual. A pair that you've confirmed stays, so skipping its source field, or a group around that, is refused as `taken`. A field that's only `remembered` can be skipped.

A skip is for this file only. It isn't remembered, so next month the field is matched like any other.

## Next month's file
A *memory* carries decisions from one matcher to the next. This is demo/two_months.stet:

```stet
import local/colmatch { Field, Matcher, Memory }

const wanted: List<Field> = [Field { name: "name" }, Field { name: "phone" }]

fn main() {
  var january = Matcher([Field { name: "Kunde" }, Field { name: "Ruf-Nr" }], wanted)
  january.confirm(january.pair(["Kunde"], ["name"]))
  january.confirm(january.pair(["Ruf-Nr"], ["phone"]))

  // Store this text for the sender, and replace it after each of their imports.
  stored = january.memory()

  incoming: List<Field> = [Field { name: "Anschluss" }, Field { name: "KUNDE" }]
  february = Matcher(incoming, wanted, memory: Memory(stored))
  for found in february.propose().matches {
    from = february.source().label(found.pair.source)
    to = february.target().label(found.pair.target)
    Console.print("{from} -> {to} ({found.status})")
  }

  for left in february.unrecalled() {
    paths = "{left.source.join(".")} -> {left.target.join(".")}"
    Console.print("Not recalled: {paths} ({left.reason})")
  }
}
```
```text
KUNDE -> name (remembered)
Not recalled: Ruf-Nr -> phone (missing)
```

### Saving
The text is JSON. It holds the confirmed and rejected pairs, with each field's path and the formats of its values, and never a skip, a guess or a sample. The order of the decisions doesn't change it.

A matcher's memory holds its own decisions, and every saved one that still stands, as it was saved. So a column that's absent for a month isn't forgotten. Nothing expires.

### Recalling
A saved field is found by its path, wherever it now stands among its siblings. Case, accents, spaces and punctuation make no difference to a name, but its signs and numbers do, and a synonym or a plural is another name.

The symbols `<`, `>`, `=`, `≤` and `≥` count, and so do the leading zeros of a number that directly follows another. So `Age < 18` isn't `Age > 18`, and `Rate 0.05` isn't `Rate 0.5`, though they score as the same name. `Q01` is still `Q1`.

Which decisions are recalled is settled when the matcher is made. `unrecalled()` lists each of the others, with its `source` and `target` paths, `is_confirmation`, and the first `reason` that fits. Their fields are matched like any others.

| Reason | Meaning |
|-|-|
| `missing` | A path fits no field |
| `repeated` | A path fits several |
| `changed` | A field had values when the decision was taken, has values now, and no format occurs both times |
| `incompatible` | It's a confirmation, of kinds that are now declared incompatible |
| `contested` | It's a confirmation, and shares a field with another that none of the reasons above stops |

### Changing a saved decision
A recalled decision acts on proposals just as the same one by hand would, for groups too, but a recalled confirmation has the status `remembered`. It isn't final. The pair doesn't count as confirmed or rejected, and you may decide any pair as if there were no memory.

A saved decision stands until it *falls*, whether or not it was recalled. It falls when you decide that same pair. A saved confirmation also falls when both its fields are there and you confirm one of them with another field, or skip its source field.

## Calls and options
| Call | What it does |
|-|-|
| `Matcher(source, target, options, memory)` | Takes each schema's top-level fields, and compares their names and samples once. The options and the memory may be left out. |
| `propose()` | Returns a `Proposal` that respects every decision so far. |
| `confirm(pair)`, `reject(pair)` | Records a decision. It fails with a `Refusal`, and changes nothing, if it contradicts an earlier one on this matcher, names a field that doesn't exist, or confirms incompatible kinds or a skipped field. |
| `is_confirmed(pair)`, `is_rejected(pair)` | Says what's been decided on this matcher. |
| `skip(id)` | Leaves a source field out of this import, with every field in it. It fails with a `Refusal`, and changes nothing, if the field doesn't exist, or if it or a field in it is confirmed on this matcher. |
| `is_skipped(id)` | Says whether a source field is skipped, by itself or with a group around it. |
| `memory()` | Returns the decisions as text to store, for the sender's next file. |
| `Memory(text)` | Reads that text. It fails with `NotAMemory` if it isn't a whole memory. `Memory.empty()` is for a new sender. |
| `unrecalled()` | Lists the saved decisions that weren't recalled. |
| `pair(source_path, target_path)` | Finds a `Pair` by names. It fails if a path leads to no field or to several. |
| `source()`, `target()` | Returns a `Schema`, with `fields[id]`, `path(id)`, `label(id)` and `find(path)`. |

| Option | Default | Meaning |
|-|-|-|
| `incompatible` | none | Pairs of kinds that are never matched, in either order |
| `synonyms` | `english_synonyms` | Groups of phrases that mean the same. Add yours with `english_synonyms + [["postcode", "PLZ"]]`. Groups that share a phrase or its plural are one group, in whatever order they come |
| `threshold` | 400 | The lowest score that's convincing |
| `margin` | 50 | Scores that differ by this much or less are too close to call |
| `runners_up` | 3 | How many other candidates are listed for each field |

## How matches are chosen
Each pair of fields gets a score from its names, kinds and samples. Likeness then spreads between parents, children and siblings until it settles, which is called *flooding*. The rules below hold some pairs back, and make others ambiguous where the input can't settle them. Last, the pairs are taken best first.

Here `a{b, c}` is a group `a` with the children `b` and `c`, and `a.b` is that first child. NOTES.md has the finer points of each rule.

### Names
Names are compared by their words, allowing for case, accents, plurals, abbreviations, typing slips and synonyms. `billing_city` matches the `city` inside `billing`.

A break between two digits counts, whichever punctuation makes it, so `Q1_1` is `q1.1` and isn't `Q11`. If two names both have numbers, and not the same ones in the same order, their wording counts for no more than that of `Q1` and `Q2`, unless you've made the two synonyms. The numbers of a field's groups may stand before its own, as in `contact_1_phone_2`, and `01` is the number `1`.

### Signs
The signs are `%`, `#`, `+` and the currency signs. Of two candidates that are alike but for the signs in their names, the one with the same signs as the field wins, and where it's convincing the two aren't too close to call. Having no signs on either side counts as having the same. Other punctuation makes no difference, except between digits, and a sign alone doesn't stop a match where there's no better candidate.

Where both names of a pair have signs and those differ, a candidate beside it with the field's own signs counts as alike even if its name differs by a plural, a synonym or an abbreviation. So `Discount %` goes to `Disc %` and not to `Discount $`, unless `Disc %` is unconvincing, taken or rejected. A candidate in another group only wins by its signs if it scores as well without them.

### Samples
Samples are compared by format (such as e-mail address, date or phone number), by shape (such as `AAA-9999`) and by shared values. Some samples prove nothing:
- A number of one or two digits isn't a shared value, whatever zeros follow its point or comma and whatever signs it has. So `0.00` and `$1.00` only count by their format and shape.
- These stand for no value and are ignored, in any case: a blank, `null`, `none`, `nil`, `na`, `n/a`, `#n/a`, `nan`, `\N`, `undefined`, `unknown`, and any run of hyphens.

An amount in brackets counts as that amount with a minus, so `(5.00)` is `-5.00`. A zero with one word before or after it, set off by a space, counts as the bare zero, so `0.00 USD` is `0.00`. A memory still goes by the formats of samples as they're written.

### Exact matches
A field's *exact match* has the same whole path, nested or flattened, apart from case, accents and punctuation. So `billing.zip` and `Billing Zip` are both exact matches of `billing.zip`. One that you can't still confirm doesn't count.

The input can't settle whether names or samples are right. So a match that beats an exact one only by samples is ambiguous, even if the proposal uses that one elsewhere. It's still the one that's proposed, and the exact one is a runner-up. *Only by samples* means that if no field had any, it wouldn't lead the exact one by more than the margin, or the exact one could be proposed.

### Groups
Where a field's candidates are alike but for the groups that they lie in, it goes to the one under the group that corresponds to its own, however many extra levels either schema has. So `billing.city` goes to `billing.address.city`, and not to `shipping.address.city`.

Groups correspond because you confirmed them, which makes those matches clear, or else by their names. A group that corresponds to another is its *counterpart*. Where nothing tells the groups apart, the matches are ambiguous, though one of the [limits](#limits-of-groups-and-moves) is an exception. A field with no counterpart inside its group may still be matched outside.

### Groups that partly disagree
`billing_address` and `shipping_address` share a word, and each has another. A field's match across two such groups, at any depth, is ambiguous if a free, convincing name joins the field's to the word that sets its group apart, as `billing_city` does. It's still the one that's proposed, and that name is a runner-up. This doesn't apply if you've confirmed the two groups, or two inside them that the fields lie in.

### Moved groups
The fields of `order.buyer{id, name, email}` go to `customer{id, name, email}`, and not to a free `order.id`, because the buyer has *moved* there.

A group may have moved if it has no counterpart by name or by confirmation, and lies inside a group that has one. Count its fields that have a like-named field in some group of the other schema that has no counterpart either. If that's at least two, and at least twice as many as have one anywhere else under the outer group's counterpart, the group has moved there. Otherwise it's just an extra level.
- Its fields stay together wherever the new group has room, and are clear unless another such group is too close to call. If two tie, the one that comes first is proposed, and that choice makes no match clear.
- A move holds even if you've confirmed the outer groups, and ends if you reject that pair of groups.
- A group hasn't moved out of a group around it if that one's counterpart has room for all its plain fields, however deep they lie on either side. So `billing{details{name, address{street, city}}}` stays in `billing{name, street, city}`, whatever `shipping` holds.
- A move takes along only what's in the moved group. When `order.buyer` has moved to `customer`, `order.shipping.address.city` stays under its own group's counterpart, though there's a `customer.address.city`.

### Fuller names
A name that spells out the field's own group, the one directly around it, wins over an otherwise equal bare name wherever the two lie. Where it's convincing, the two aren't too close to call. So `customer.id` goes to `customer_id`, and not to the `id` beside it or to `product.id`. A bare name that loses like this is no reason to match `customer` with `product`.

The bare name may be matched where the fuller one is missing, taken or rejected. There are also two exceptions:
- The rules for groups prefer the bare name's place, by a confirmation, by corresponding names or by a move. So `customer.id` goes to `client.id`, though there's a `customer_id` outside.
- The two lie under a group that corresponds to the field's own. So `customer.id` goes to the `id` of `customer{id, customer_id}`.

### A group that's named too often
Of two otherwise equal names, one that has a group as often as the field's path does beats one that has it more often, unless the rules for groups prefer the other's place. So `manager.name` goes to `manager_name`, and not to `manager_manager_name`.

### A group further out
`customer.details.id` means `customer_id`, but `order.lines.id` doesn't mean `order_id`, and the input can't tell the two apart. So where a name wins only because it spells out a group further out, and the bare name beside it is free, the match is ambiguous. It's still the one that's proposed, and the bare name is a runner-up. The bare name is free unless you've rejected that pair, or the proposal gives it to another field.

### A group's own field
A name that spells out a group means the field directly in that group, if there's one. So in `employee{name, manager{name}}`, `employee_name` means `employee.name`. An otherwise equal field further down isn't proposed for it and doesn't make the match ambiguous, but it's still a runner-up, and you can confirm it.

That holds whatever samples the two have, so the name may be left unmatched. It holds even if the outer field is matched or confirmed elsewhere. It also comes before the rules for groups and moves, since `line.order_id` is how a table of lines points at its order. It doesn't apply if you've rejected the outer field for that name, or if the name spells out the inner field's own group too.

### A field further out
With `user{id, address{id, street, city}}`, the input can't settle whose a bare `id` is. So a match is ambiguous if its name spells out none of the field's groups, while an otherwise equal field is free and lies directly in a group further out around it, or at the top. Either may be the one that's proposed, and the other is a runner-up. If the field is a group, the same goes for the fields in it.

The outer field is free unless you've rejected that pair, or the proposal gives it another match. This doesn't apply where the rules for groups prefer the inner field, by a confirmation, by corresponding names or by a move. Nor does it where that field wins by its samples, its kind or a word of its own groups.

### What a skip does to the other fields
Their scores can change, since a skipped field no longer counts for or against its siblings or its group. At the top level, it might as well not be in the file. Inside a group, it still shows where that group has moved to, and which groups have the same children. And a name that spells out its group still means it: if you skip `order.id`, `order.lines.id` isn't proposed for `order_id` unless you also reject `order.id` for that name.

## Limits
A clear match can be wrong, so show the user the whole mapping before you import by it. These are the known ways in which a proposal or a memory falls short.

### Limits of names
- A near name alone can make a clear match where there's no better candidate. `is_active` goes to `is_not_active`, and `price_incl_vat` to `price_excl_vat`.
- A phrase in a group of synonyms loses its signs. Adding `["Discount %", "discount rate"]` and `["Discount $", "discount amount"]` makes `discount_rate` a clear match for `discount_amount`.
- Emoji that end in the invisible character U+FE0F are all one name, and keyboards add it to many. So `☎️` is a clear match for `✉️`, though `☎` doesn't match `✉`.
- `2024_01` isn't `202401`, and `0.05` in a name scores the same as `0.5`.
- A field with no number of its own isn't given those of its groups. So `contact_1.phone` can go to `contact_2_phone` where there's nothing better, and be marked clear.
- The plurals, month names and default synonyms are English.

### Limits of samples
- Samples only help where both fields have some. A column of e-mail addresses called `Contact` doesn't match an `email` that has none.
- A format alone can make a clear match. An `ssn` that holds `123-45-6789` goes to a `phone` that holds `555-123-4567`.
- Other placeholders than those listed above, such as `(null)` and `<NA>`, are shared values. So are other words for yes and no than `true`, `false`, `yes`, `no`, `y` and `n`, such as `T` and `Nein`. Two unrelated columns that hold just one of these can be a clear match.
- `0kg`, `1 kg` and `0 items left` are shared values too. And `0 kg` has nothing in common with `5 kg`, so their names have to make the match.
- A synonym, a plural or a name with other signs isn't an exact match, so samples can swap those and be marked clear. Samples can also choose clearly between two exact matches, such as repeated headers.

### Limits of groups and moves
- A field can win clearly for being alone in its group. With `name, email` against `name, contact{phone, email}, referrer{email}`, `email` goes to `referrer.email`.
- A match across two parties can be clear if no free name has the field's own party, or if the two groups share no word. And `billing.city` can go clearly to `shipping_city` where there's nothing better.
- With neither a fuller name nor a move to go on, `order.buyer.id` may go to a free `order.id`, and be marked clear.
- To have room to stay, each of a group's plain fields needs a like-named field to itself. If even one has none, the group can move to another party, and be marked clear.
- When `order.buyer` has moved to `customer`, a field outside the buyer may still go to the customer if it has no place under its own group's counterpart. And a subgroup in the move can still correspond by name to a group outside it that has no nearer namesake. Those matches can be marked clear.
- A weak name, such as `phone` for `phone_no`, may be left unmatched under several unlike levels on both sides.

### Limits of names that spell out a group
- Where `order` has no `id` of its own, or you've skipped it, `order.customer_id` can go clearly to `order_id`.
- Where `order` has no `id` and there's no free bare name, `order.lines.id` can go clearly to `order_id` too. With a threshold of 0 every pair is convincing, so it may then do that even if `order` has one.
- The name of a group further out only counts beside the bare name.
- An abbreviation that's run together with the field's name, as in `custid`, spells nothing out.
- A column may be left unmatched if an outer field and an inner one both suit it, and the outer one has a fuller name that's too weak to be proposed.
- A move, or an outer group's counterpart, can send `customer.id` to `product.id` although `customer_id` is free. Bare names count towards a move like any others.
- A name that has a group too often may be matched, and be marked clear, where the right one is missing, taken or rejected.
- A name doesn't lose for having a group too seldom. With no `manager.name`, both `manager_name` and `manager_manager_name` suit `manager.manager.name`, and its match is ambiguous.

### Limits of decisions
- Rejecting two groups doesn't put their fields in doubt. With `billing{street, city, zip}` against `shipping{street, city, zip}`, all three fields still go there, clear, after you reject `billing` as `shipping`.
- A right confirmation can make a wrong match clear. With `id, total, customer_email, store_id` against `id, total, customer{id, email}`, confirming `customer_email` as `customer.email` sends `id` to `customer.id`.

### Limits of a memory
- Repeated names aren't remembered. A decision isn't saved if either path fits several fields, and a saved one neither acts nor falls while one does.
- Columns of one format that trade places go unnoticed. If `col1` and `col2` both hold dates, each is `remembered` as what it was last month.
- Names are saved, so don't name a column by one of its values.
- A minus and any other symbol count as punctuation. So `Temp -5` is the same saved name as `Temp 5`, `Age ≠ 18` as `Age 18`, and `Age ≦ 18` as `Age ≧ 18`.
- `2024_01` isn't the same saved name as `2024_1`, since that can't be told from a decimal.

### Time and space
Time and memory grow with the number of source fields times the number of target fields. With 200 a side, a proposal takes 10 to 20 ms. With 2,000 it takes a second or two, or a little more if the same names are in many groups. Names cost in the same way by their distinct words, and schemas that are hundreds of levels deep can take seconds.

The scores are worked out again, which takes as long each time, if they show that a match is in doubt for a group or a field further out, that another field takes a fuller name, or that a similar name wins by its signs. They're also worked out without samples if a clear match beats an exact one.

Each saved decision takes about 130 bytes. With 100,000 of them, saving and recalling each take under a second.

## What's proved
The compiler proves what this section says for every input. It doesn't prove that a match is the right one, even a clear one.

### Fields and decisions
These hold for every proposal that's returned, after any decisions and with any memory. They hold whatever the scores are.
- The numbered schemas have just the fields that you passed in, in order, with their names, kinds and samples.
- No field is mapped twice, and each one is either mapped or listed once as unmatched.
- A pair that you confirm on this matcher is in every later proposal, and just those pairs have the status `confirmed`. A pair that you reject on it is never again a match or a runner-up.
- A skip covers just that field and those in it, at any depth, and they stay skipped. A skipped field is never matched, a runner-up or a nearest candidate, and has no candidates of its own.
- A confirmation, a rejection or a skip is only refused for the reasons that are given above, so never because of a memory. One that's refused changes nothing.
- No match or runner-up has kinds that were declared incompatible.
- A match that's neither confirmed nor remembered reaches the threshold. It's marked ambiguous exactly when one of its fields has another candidate within the margin, or higher. So the scores alone settle which matches are clear.
- A candidate that reaches the threshold is left out only if one of its fields has a match that's at least as good.
- A field's runners-up, or its `nearest`, are its own best other candidates, each once and best first. There are as many as you asked for, if it has that many.
- An unmatched field has the `reason` that's described above.

### A memory
- Every saved decision is either recalled or listed with a reason, and nothing else is listed.
- A pair is a `remembered` match exactly when its confirmation was recalled and hasn't fallen.
- A pair whose rejection was recalled isn't a match or a runner-up unless you confirm it.
- A recalled decision that hasn't fallen is passed on unchanged.

The rest is only tested: which decisions are recalled, and for which fields, the reasons that the others are given, and writing and reading the text. **That a decision which wasn't recalled is still passed on, as when its column is absent for a month, is only tested too.**

### The scores
The code first finds which pairs each rule applies to: which names are fuller, alike or similar, which fields are free, which groups correspond and which have moved. **Finding those is only tested.** So it isn't proved that a field stays in the group that you confirmed, and a move can take it out. What's proved is that the pairs that were found are held back as follows, before a question raises any of them again. *Well below* means by more than the margin, or at 0.
- Holding a pair back never raises a score.
- A pair whose name means another field scores well below the threshold. The rules that follow leave such pairs out.
- A bare name scores well below a fuller one, unless another field has a better and convincing pair with the fuller one. The same goes for a name that has a group too often.
- But if the fuller name only spells out a group further out, and the bare one is free, the bare one just scores less, or no more if the margin is 0. The winner then has a rival within the margin, or higher.
- A pair that wins over a free field further out has such a rival too.
- Of two like candidates, the one in the worse group scores less, and well below if it loses on a confirmed or moved group. That isn't proved where another field has a better pair with the winner, or where the loser is in a place that a move only just passed over.
- Of two like candidates in one group, the one with other signs scores well below a convincing one with the field's own, unless the rules for groups prefer it.
- A name with other signs scores well below a convincing, similar one that has the field's own and isn't taken.
- Where a pair in a move is convincing, and the best there for both of its fields, their candidates outside the two groups score well below it. Those in a place that the move only just passed over merely score less, and those of other moves aren't covered.

Where a move hangs on a tie, the losers may score as much as its pairs. And these rules only say how low a score has to be, so they'd allow a pair to be held lower than that.

### Questions
Last, the code finds the clear matches that beat an exact one only by samples, or that cross groups that partly disagree. It's proved that each match that it finds ends up ambiguous, and that this changes no score but its rival's, which rises to just the margin below it. **Finding those matches is only tested.**

It's also proved that parents and siblings add nothing to a pair with no likeness in its name, samples or children. And `Matcher(…)`, `propose`, `memory`, `pair`, `path` and `label` always end, by returning, failing or panicking.

## What's only tested
These are tested on examples, and most on generated schemas too, but they aren't proved.
- Names and samples get the scores that they should, and the flooding ends where a plain model of it does. The weights were set by hand on small examples, and not on a corpus.
- The rules for groups, moved groups, fuller names, outer fields and signs hold as a whole, with generated thresholds and margins too. A match by a group further out, or over a field further out, ends up marked ambiguous. A bare name that loses does nothing for its group, a pair isn't held back without a reason, and a group whose move hangs on a tie stays together.
- So do the rules for exact matches, for groups that partly disagree and for a group that's named too often. A group stays where it has room, and a move takes no field from outside the moved group, but for the case under Limits.
- A sample that stands for no value changes no proposal, and a small number isn't a shared value. An amount in brackets and a zero with a word count as their plain forms do.
- Saved names are told apart as described, including by their comparison symbols and zeros.
- Names with other numbers count for little, groups of synonyms are joined, and adding a group takes no synonym away.
- Each pair has the right evidence, its score is what that adds up to, and a confirmed match scores 1000.
- Each field goes to itself in a reordered copy of its schema, where the names in a group differ.
- `pair`, `find`, `path` and `label` give the right fields and names.
- No score and no clear match depends on the order of the fields, or on which schema is the source. test/shuffled.stet tries 27,000 pairs of schemas, up to four levels deep.
- Proposals and memories don't depend on the order of decisions.
- The rules for a memory hold as a whole, on generated months beside a plain model. A proposal is the one that the same decisions by hand would give, and a memory has your own decisions, no fallen one and no sample.
- A skip changes the other fields' scores as described. A field that's skipped at the top level leaves them the scores and clear matches of a file without it, which test/shuffled.stet tries on 9,000 pairs of schemas.
- A skip isn't saved, a refused call gives the right `Refusal`, and text that isn't a whole memory is refused.

## What's checked at run time
It isn't proved that nothing panics. `stet add` reports 272 guards that aren't proved, which panic if they fail. Most test a field's id against the size of a table, and the rest are sums, means and the ranges of scores. Each proposal also checks that the recalled decisions that haven't fallen contradict no other. No test has made one of these fail. Passing `path` or `label` an id that isn't in the schema is a panic, and so may be comparing two fields that have a hundred million samples each.

`stet add` also reports 5 loops that may not end, because it doesn't run the proofs. The proof that the calls end covers them.

## Working on the package
core/README.md follows the steps from `Matcher(…)` to a proposal, and NOTES.md has the rules that must always hold. To check a change, run `stet prove --thorough`, and then `stet test --thorough --scripts`.
