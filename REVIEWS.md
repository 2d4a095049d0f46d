# Reviews

## 2027-01-07, at 41a54ec
Four bugs. Each was seen through a caller of the committed package. Here `a{b, c}` is a record, `a[x, y]` is a field with samples, plain fields are text, and the options are the defaults unless it says otherwise.

### Bugs, worst first
**1. Billing and shipping trade fields, marked clear, even after both groups are confirmed.**
- Source: `billing{details{name, address{street, city}}}, shipping{name, street, city}`
- Target: `billing{name, street, city}, shipping{recipient{name, address{street, city}}}`
- Confirm `billing` as `billing`, and `shipping` as `shipping`.

Right: each of the six plain fields stays in its group. Each has a free namesake there, and README.md says that it goes there "however many extra levels either schema has".

Seen: all six cross, and all are `clear`. `billing.details.name` goes to `shipping.recipient.name` (697, against 482 for `billing.name`), `shipping.street` goes to `billing.street`, and so on. With no confirmations they cross too, and `billing` itself goes to `shipping`, clear. Rejecting `billing.details` as `shipping.recipient` gives the right answer, but nothing prompts the user to.

The wording of "Moved groups" allows this. It's listed as a bug since no owner would want goods sent to the billing address without a question. Another case, with no confirmations: `billing{zip, details{city}}, shipping{address{info{zip, city}}}` against `billing{address{zip, city}}, shipping{zip, address{city}}` matches the two groups rightly, and crosses all four plain fields, clear.

**2. Two columns with the very same names on both sides are swapped by one sample each, marked clear.**
- Source: `from_currency[EUR, EUR, GBP], to_currency[USD, NOK, USD]`
- Target: `from_currency[USD], to_currency[EUR]`

Right: each goes to its namesake, or at least is `ambiguous`. All the samples are currency codes, so none contradicts a name, and both columns draw on the same few values.

Seen: `from_currency` goes to `to_currency` and `to_currency` to `from_currency`, both `clear` (903, against 822 for the namesake). The same happens to `billing_city[Oslo], shipping_city[Lund]` against `billing_city[Lund], shipping_city[Oslo]`, and likewise to `first_name` and `last_name`, and to `origin` and `destination`. Written as `billing{city}, shipping{city}`, the same samples give the right answer.

**3. A phrase in a group of synonyms loses its signs.**
- Synonyms: `english_synonyms + [["Discount %", "discount rate"], ["Discount $", "discount amount"]]`
- Source: `discount_rate`. Target: `discount_amount`.

Right: no match, as without those groups. They share no phrase, since signs tell names apart, and the caller added them to keep the two apart.

Seen: a `clear` match (737). With the source `Discount %, Discount $` and the target `discount_amount, discount_rate`, each is proposed for the wrong one, as ambiguous. And with `["customer number", "Customer #"]` added, the source `Customer, Customer #` gives the target `customer_number` to `Customer`, clear (737), while the declared synonym is outbid (686).

**4. All emoji that end in the invisible U+FE0F are one name.** Keyboards add that character to many, such as `☎️`, `✉️`, `✔️` and `⚠️`.
- Source: `☎️` (U+260E U+FE0F). Target: `✉️` (U+2709 U+FE0F).

Right: no match, as for `☎` and `✉` without it. NOTES.md says that characters that show nothing count as spaces.

Seen: a `clear` match whose name scores 1000, even if one holds phone numbers and the other e-mail addresses. Also:
- `☎️Phone` doesn't match `Phone` (84), though `☎Phone` does (804).
- A saved confirmation of `☎️ Ruf` is `missing` for `Ruf`, and one of `Ruf ☎️` for `Ruf ☎`, though a symbol beside letters is to count as punctuation.
- Adding the synonyms `["phone", "☎️"]` and `["email", "✉️"]` makes `Phone` a clear match for `email`.

### For the owner to decide
These may be deliberate, but could hurt a user. README.md and NOTES.md don't name the first three.
- **One id is imported as another.** With `order{id, customer_id, total}` against `order_id, total`, skipping `order.id` sends `order.customer_id` to `order_id`, clear. So does a file with no `id`. A flat `customer_id` isn't matched with `order_id`.
- **Other placeholders and zeros are shared values.** `discount` and `shipping` are a clear match (900) if both hold just `(null)`, `<NA>`, `NaT`, `?`, `.`, `$ -`, `0000-00-00`, `USD 0.00` or `0,00 kr`.
- **A format or a near name alone makes a clear match.** Seen for `ssn[123-45-6789]` and `phone[555-123-4567]`, for `birth_date` and `invoice_date` with any dates, and with no samples for `is_active` and `is_not_active`, and `price_incl_vat` and `price_excl_vat`.

The limits that they do name are as they say:
- These are clear: `billing.city` to `shipping_city`, `contact_1.phone` to `contact_2_phone`, `order.lines.id` to `order_id` where the order has no `id`, and `customer.id` to `id` past `custid`. A skip can bring the first about: skip `billing.city`, and `shipping.city` takes `billing_city` if the target has no `shipping_city`.
- `Age > 18` is `remembered` as last month's `Age < 18`, `Rate 1.5` as `Rate 1.05`, and `Temp 5` as `Temp -5`. If a file has both ages, confirming them succeeds, but neither is saved and nothing says so.
- Two date columns that trade places are each `remembered` as the other.
- A saved rejection doesn't act while its name is repeated, so the rejected pair can come back, clear. `unrecalled()` does list it.
- These are left unmatched: `2023{Q1}, 2024{Q1}` against `Q1 2023, Q1 2024`, and `qty` in `order{quantity, lines{quantity, sku, price}}` against `qty, order_qty, sku, price`.

### Tried, with nothing else found
- 45,000 drawn pairs of schemas with odd names and samples, any kinds, extreme options, decisions and skips. There was no panic. No score or clear match depended on the order, the evidence added up, and each memory read back unchanged.
- Schemas built from a known answer: flattened, copied with skips or confirmations, and wrapped in extra levels. The last found bug 1, in under 1 draw in 1,000.
- Skipping a field inside a group, beside removing it. Drawn checks of rules 9, 10, 14 and 15, of which only the smallest exceptions to 10 and 15 were read, and those were moves.
- Memories that were cut short, doubled or edited, and names in other cases and scripts.
- 14 shapes of about 2,000 fields a side. The slowest proposal took 7 s (1,000 copies each of two names with signs), and the slowest `Matcher(…)` 8 s (survey questions of 30 words).

## 2027-01-07, at 5fbed42
Four more bugs. The code is as it was for the review above, so that one's four are still open. The notation is the same, and each of these was seen through a caller of the committed package.

### Bugs, worst first
**1. An order's shipping address goes to the customer's address, marked clear, because another group has moved.**
- Source: `order{shipping{address{street, city}}, buyer{name, email}}`
- Target: `order{shipping{address{street, city}}}, customer{name, email, address{street, city}}`

Right: `order.shipping.address.street` and `city` go to the very same paths, which are free. README.md says that a field goes under the group that corresponds to its own. Only `buyer` has moved, and the address isn't in it.

Seen: both go to `customer.address`, `clear` (688, against 637), and the order is left with no shipping address. The same proposal matches `order.shipping.address` with `order.shipping.address`, clear (999). With the schemas swapped, the customer's address becomes the order's. The answer is right without `buyer`, or if it has just `name`, or once `order` is confirmed.

**2. How a phone number is punctuated sends it to another party, marked clear.**
- Source: `customer{name, phone[555-123-4567]}`
- Target: `customer{name, phone[5559876543]}, supplier{phone[555-444-8888]}`

Right: `customer.phone` goes to `customer.phone`, or at least is `ambiguous`. NOTES.md lets samples outweigh a group only if they contradict the name, and all three are phone numbers. No value is shared, unlike in bug 2 of the review above.

Seen: it goes to `supplier.phone`, `clear` (830, against 614), while `customer` goes to `customer`, clear. Also:
- `billing{zip[12345-6789]}, shipping{zip[10001]}` against `billing{zip[94105]}, shipping{zip[60601-1234]}` crosses both zips, clear (930 and 830, against 645). If each group has a `city` too, they cross as ambiguous.
- With that source and the target `billing_zip[94105], shipping_zip[60601-1234]`, they cross too, and `billing.zip` is clear (658, against 468).
- `customer{id[1042]}, product{id[A-17]}` against `customer_id[C-22], product_id[5531]` sends `product.id` to `customer_id`, clear.

**3. A field wins for being alone in its group, marked clear.**
- Source: `name, address_city`
- Target: `name, address{street, city}, employer{address{city}}`

Right: `address_city` goes to `address.city`, which is its whole path and is free, or at least is `ambiguous`. Nothing in the source points to an employer.

Seen: it goes to `employer.address.city`, `clear` (589, against 474). Add a `street` to the employer's address, and it goes to `address.city`, ambiguous. Likewise `name, email` against `name, contact{phone, email}, referrer{email}` sends `email` to `referrer.email`, clear (643, against 517), though README.md says that matches are ambiguous where nothing tells the groups apart.

**4. A name that has its group twice beats the one that has it once, marked clear.** Flattening a table that points to itself gives such names.
- Source: `name, manager_name, manager_manager_name`
- Target: `name, manager{name}`

Right: `manager_name` goes to `manager.name`, which it spells out exactly.

Seen: `manager_manager_name` does, `clear` (589), and `manager_name` is held down to 538 and `outbid`. So `manager_manager_email` gets `manager.email`, even if only `manager_email` shares a sample with it. The other way round, `parent{id, name}` against `parent_id, parent_name, parent_parent_id, parent_parent_name` fills the grandparent's two columns, clear, and leaves the parent's empty.

### For the owner to decide
These may be deliberate, but could hurt a user.
- **A right confirmation can turn a right match into a wrong, clear one.** With `id, total, customer_email, store_id` against `id, total, customer{id, email}`, `id` goes to `id`. Confirm `customer_email` as `customer.email`, and `id` goes to `customer.id`, clear, while `store_id` takes `id`, ambiguous. "A field further out" allows it, since the target's `id` then has another match. Without `store_id`, it's ambiguous.
- **Rejecting two groups doesn't put their fields in doubt.** With `billing{street, city, zip}` against `shipping{street, city, zip}`, reject `billing` as `shipping`, and all three fields still go there, clear.
- **The default synonyms make shipping and delivery one date.** With `Ship Date, Delivery Date` against `shipping_date`, `Delivery Date` wins, clear.
- **Values are taken for another format.** `Revenue` with the samples `1 250 000` and `3 400 000` goes to `phone[+47 555 01 004]`, clear, though `turnover[1250000]` is free. And a saved confirmation is `changed` when an amount grows from `950,00` to `1 950,00`.
- **Yes and no are shared values in other spellings.** `is_admin[T, F]` is a clear match for `is_deleted[F]` (922), and so is `Gesperrt[Nein]` for `is_deleted[Nein]` (900). Two columns that hold just a zero-width space or a byte order mark match too (900).
- **Names that differ by an ending, one letter or the order of their words match** where there's no better candidate. These are clear: `count[5, 7]` to `country[Norway]`, `payer_iban` to `payee_iban`, `employee_name` to `employer_name`, and `usd_to_eur` to `eur_to_usd`.
- **More names are one saved name,** as the rules say. `Grade A` is `remembered` as last month's `Grade A-`, `Price ↓` as `Price ↑`, `Rate €/$` as `Rate $/€`, and `Power MW` as `Power mW`.

### Tried, with nothing else found
- About 70,000 proposals for schemas built from a known answer, in which each side lacks some fields and groups, or one is wholly or partly flattened. They found bugs 1, 3 and 4. Only the smallest wrong answers were read. One more kind is too contrived to list: partly flattened groups that are each inside the other, as `customer{billing_code}, billing{customer_code}` are, can cross.
- About 40,000 such schemas before and after one right confirmation, rejection or skip. Five confirmations made a right match wrong and clear, and no rejection or skip did.
- 4,000 drawn sets of synonyms, with groups added and shuffled. No synonym was lost, and the order made no difference.
- Names in Hindi, Thai, Japanese, Korean, Chinese, Arabic and Hebrew, and small numbers with other digits, signs and spaces.
- Time: types that hold themselves, 200 levels deep or branching; 250 repeated or numbered items; 10,000 samples a field; names of 5,000 words; and 100,000 groups of synonyms. No call took 4 s. Only one group of 20,000 synonyms was slow, at 36 s for `Matcher(…)` with 1,870 fields a side. Nothing panicked.
