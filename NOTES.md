# Notes

## Open questions for the owner
1. **What are the two sides?** SPEC.md speaks of "lines missing from one side", and names no input but the statements and the last run. So the sides are this run and the last one, and a first run lists its lines as new. If you meant the label's own books, that needs another input.
2. **Are lines matched across distributors?** They aren't. Two distributors can both owe money for one recording in one quarter, so that isn't called a duplicate.
3. **What do the distributors' servers look like?** SPEC.md doesn't say, so README.md defines one small JSON interface, with no sign-in. A real distributor will need an adapter.
4. **Where do exchange rates come from?** The accountant gives one for each quarter and currency. Lines are compared after conversion, so correcting a rate shows its lines as restated.

## Rules that must always hold
1. Every line that was fetched is in the report once, in exactly one category.
2. A converted amount is the nearest minor unit, with ties going to even, so it's never off by more than half a unit.
3. The report is the same whatever order the pages arrive in.
4. No distributor is sent more requests in any window than its limit, even counting retries and earlier runs.
5. A distributor that asks for a back-off gets it, and no other distributor is delayed.
6. I never miss a restatement: a run that doesn't print its whole report isn't remembered as the last run.
