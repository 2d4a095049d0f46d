# Reviews

## 2027-01-07, at 41a54ec
Four bugs. Each was seen through a caller of the committed package. Here `a{b, c}` is a record, `a[x, y]` is a field with samples, plain fields are text, and the options are the defaults unless it says otherwise.

### Bugs, worst first
**1. Billing and shipping trade fields, marked clear, even after both groups are confirmed.**
- Source: `billing{details{name, address{street, city}}}, shipping{name, street, city}`
- Target: `billing{name, street, city}, shipping{recipient{name, address{street, city}}}`
- Confirm `billing` as `billing`, and `shipping` as `shipping`.

Right: each of the six plain fields stays in its group. Each has a free namesake there, and README.md says that it goes there "however many extra levels either schema has".

Seen: all six cross, and all are `clear`. `billing.details.name` goes to `shipping.recipient.name` (697, against 482 for `billing.name`), `shipping.street` goes to `billing.street`, and so on. With no confirmations they cross too, and `billing` itself goes to `shipping`, clear. Rejecting `billing.details` as `shipping.recipient` gives the right answer, but nothing prompts the user to.

The wording of "Moved groups" allows this. It's listed as a bug since no owner would want goods sent to the billing address without a question. Another case, with no confirmations: `billing{zip, details{city}}, shipping{address{info{zip, city}}}` against `billing{address{zip, city}}, shipping{zip, address{city}}` matches the two groups rightly, and crosses all four plain fields, clear.

**2. Two columns with the very same names on both sides are swapped by one sample each, marked clear.**
- Source: `from_currency[EUR, EUR, GBP], to_currency[USD, NOK, USD]`
- Target: `from_currency[USD], to_currency[EUR]`

Right: each goes to its namesake, or at least is `ambiguous`. All the samples are currency codes, so none contradicts a name, and both columns draw on the same few values.

Seen: `from_currency` goes to `to_currency` and `to_currency` to `from_currency`, both `clear` (903, against 822 for the namesake). The same happens to `billing_city[Oslo], shipping_city[Lund]` against `billing_city[Lund], shipping_city[Oslo]`, and likewise to `first_name` and `last_name`, and to `origin` and `destination`. Written as `billing{city}, shipping{city}`, the same samples give the right answer.

**3. A phrase in a group of synonyms loses its signs.**
- Synonyms: `english_synonyms + [["Discount %", "discount rate"], ["Discount $", "discount amount"]]`
- Source: `discount_rate`. Target: `discount_amount`.

Right: no match, as without those groups. They share no phrase, since signs tell names apart, and the caller added them to keep the two apart.

Seen: a `clear` match (737). With the source `Discount %, Discount $` and the target `discount_amount, discount_rate`, each is proposed for the wrong one, as ambiguous. And with `["customer number", "Customer #"]` added, the source `Customer, Customer #` gives the target `customer_number` to `Customer`, clear (737), while the declared synonym is outbid (686).

**4. All emoji that end in the invisible U+FE0F are one name.** Keyboards add that character to many, such as `☎️`, `✉️`, `✔️` and `⚠️`.
- Source: `☎️` (U+260E U+FE0F). Target: `✉️` (U+2709 U+FE0F).

Right: no match, as for `☎` and `✉` without it. NOTES.md says that characters that show nothing count as spaces.

Seen: a `clear` match whose name scores 1000, even if one holds phone numbers and the other e-mail addresses. Also:
- `☎️Phone` doesn't match `Phone` (84), though `☎Phone` does (804).
- A saved confirmation of `☎️ Ruf` is `missing` for `Ruf`, and one of `Ruf ☎️` for `Ruf ☎`, though a symbol beside letters is to count as punctuation.
- Adding the synonyms `["phone", "☎️"]` and `["email", "✉️"]` makes `Phone` a clear match for `email`.

### For the owner to decide
These may be deliberate, but could hurt a user. README.md and NOTES.md don't name the first three.
- **One id is imported as another.** With `order{id, customer_id, total}` against `order_id, total`, skipping `order.id` sends `order.customer_id` to `order_id`, clear. So does a file with no `id`. A flat `customer_id` isn't matched with `order_id`.
- **Other placeholders and zeros are shared values.** `discount` and `shipping` are a clear match (900) if both hold just `(null)`, `<NA>`, `NaT`, `?`, `.`, `$ -`, `0000-00-00`, `USD 0.00` or `0,00 kr`.
- **A format or a near name alone makes a clear match.** Seen for `ssn[123-45-6789]` and `phone[555-123-4567]`, for `birth_date` and `invoice_date` with any dates, and with no samples for `is_active` and `is_not_active`, and `price_incl_vat` and `price_excl_vat`.

The limits that they do name are as they say:
- These are clear: `billing.city` to `shipping_city`, `contact_1.phone` to `contact_2_phone`, `order.lines.id` to `order_id` where the order has no `id`, and `customer.id` to `id` past `custid`. A skip can bring the first about: skip `billing.city`, and `shipping.city` takes `billing_city` if the target has no `shipping_city`.
- `Age > 18` is `remembered` as last month's `Age < 18`, `Rate 1.5` as `Rate 1.05`, and `Temp 5` as `Temp -5`. If a file has both ages, confirming them succeeds, but neither is saved and nothing says so.
- Two date columns that trade places are each `remembered` as the other.
- A saved rejection doesn't act while its name is repeated, so the rejected pair can come back, clear. `unrecalled()` does list it.
- These are left unmatched: `2023{Q1}, 2024{Q1}` against `Q1 2023, Q1 2024`, and `qty` in `order{quantity, lines{quantity, sku, price}}` against `qty, order_qty, sku, price`.

### Tried, with nothing else found
- 45,000 drawn pairs of schemas with odd names and samples, any kinds, extreme options, decisions and skips. There was no panic. No score or clear match depended on the order, the evidence added up, and each memory read back unchanged.
- Schemas built from a known answer: flattened, copied with skips or confirmations, and wrapped in extra levels. The last found bug 1, in under 1 draw in 1,000.
- Skipping a field inside a group, beside removing it. Drawn checks of rules 9, 10, 14 and 15, of which only the smallest exceptions to 10 and 15 were read, and those were moves.
- Memories that were cut short, doubled or edited, and names in other cases and scripts.
- 14 shapes of about 2,000 fields a side. The slowest proposal took 7 s (1,000 copies each of two names with signs), and the slowest `Matcher(…)` 8 s (survey questions of 30 words).
