# From two schemas to a proposal
This is a map for whoever changes the code. The rules themselves are in README.md and NOTES.md, at the top of the project.

## `Matcher.new`
It does all that no decision can change, once.
1. **schema** numbers the fields, each before its children.
2. **clues** collects the evidence. **readings** reads the names with and without synonyms, **names** scores their wording, and **values** scores the samples. It also notes which names spell out a group (**spelling**), have one too often (**repeats**), are there again further out (**nesting**), are similar but for their signs (**kinship**) or are the same whole path (**exactness**).
3. **recall** settles which decisions of a **memory** apply.

`confirm`, `reject` and `skip` only record **decisions**.

## `Matcher.propose`
It starts afresh each time, from the clues and the decisions that are in force. `Matcher.findings` has the top-level calls, and `Scoring.new` has the loop of steps 1 to 4.
1. **placement** applies the rules for groups, before any score.
   - **meanings** bars the pairs whose name means another field.
   - **layout** finds which groups correspond (**counterparts**), which have moved (**bids**, **moves**) and which names are preferred (**preferences**).
   - **twins** finds the candidates that are alike, **places** says which lies best, and **ranking** gives each pair its rank.
2. **flooding** spreads likeness between parents, children and siblings. **evidence** says what a pair's parts add up to.
3. **precedence** holds each pair below the rivals that a rule prefers.
4. **hindsight** looks at what those scores are sure to choose (**forecast**). If that shows a preferred name to be taken, a win by signs (**sign_wins**) or a doubt (**doubts**), it goes back to step 1.
5. **questions** raises a rival of each clear match that the user has to be asked about.
6. **selection** takes the pairs best first, and **tie_breaks** orders those with equal scores.
7. **proposal** adds the statuses, the runners-up and the unmatched fields.

## Doubts and questions
Both make a match ambiguous, but they can't be one step.
- A *doubt* is about a group or a field further out. It's inside the loop, because it changes what the other rules see: a doubt about two groups passes to their fields, and the winner may have to be lowered. So it can change which pairs are proposed.
- A *question* is about an exact match, or groups that partly disagree. It comes after the loop, because it's about the matches that end up clear, and one kind runs the whole loop again without samples. It only raises a rival, so it changes no match.

## Words
| Word | Meaning |
|-|-|
| side | The source or the target. Most rules are written once, and run for each |
| end | A field of either schema, with its side |
| group | A field that has children |
| counterpart | A group of the other schema that corresponds to one, by a confirmation, by its name or by a move |
| home | Whatever lies under the group that a field's own was confirmed as, or has moved to |
| namesakes | Fields of one schema that have the same name, and whose descendants do too |
| twins | Namesakes that suit a field equally, but for their groups or their signs |
| bare, fuller | `id` is the bare name of `customer.id`, and `customer_id` is a fuller one |
| lead | How much more one pair scores than another |

## The claims
A module's spec functions are at its end, and those of **precedence** are in precedence_rules.stet. They restate the rules on purpose, as the plain models in the tests do, so don't merge one with the code that it checks.
