# Royalty statement reconciler

Fetches each distributor's statements for a range of quarters, converts every line to the label's currency, and compares the lines with the last run's by distributor, quarter and recording.

    reconcile FIRST LAST [--config FILE] [--data FOLDER]

To build it and try it on two sample distributors:

    stet build
    cd example
    python3 -m http.server 8401 --bind 127.0.0.1 2> /dev/null &
    sleep 1
    ../tmp/main 2026-Q1 2026-Q1
    sed -i.bak 's/120.50/110.50/' north/statements/2026-Q1
    ../tmp/main 2026-Q1 2026-Q1    # reports a restatement of -9.20
    mv north/statements/2026-Q1.bak north/statements/2026-Q1
    kill $!

## The report
It goes to standard output, with a summary and then a table for each category. Each table shows the amounts as stated and as converted, and the change.

| Category | For that distributor, quarter and recording |
|-|-|
| Restated | there's one line, and its converted amount differs from the last run's |
| Duplicated | there's more than one line, whether or not their amounts agree |
| New since the last run | there's one line, and the last run had none |
| Missing from this run | there's no line, and the last run had some |
| Matched | there's one line, with the same converted amount as in the last run |

**Keep each report,** since the next run compares with this one, and so a restatement is only shown once. Runs are remembered in the `--data` folder, which is `reconcile-data` by default.

It exits with 0 after a whole report, whatever is in it. Otherwise it exits with 1 for trouble with a distributor, 2 for a mistake in the arguments or the config, and 3 if it can't use its folder or print.

## The config
This is `reconcile.json` by default, and [example/reconcile.json](example/reconcile.json) shows all of it.
- `currency` is the label's currency.
- `rates` says, for each quarter, what one unit of each other currency is worth in the label's, to at most 12 decimal places.
- `distributors` gives each one's `name`, `url` and `limit`, which is at most so many `requests` in any window of so many `seconds`.

## What a distributor serves
`GET URL/statements/2026-Q1?page=1` returns a page, and pages count from 1:

    {"period": "2026-Q1", "page": 1, "pages": 3, "revision": "7",
     "lines": [{"recording": "GBAAA2600001", "amount": 120.50, "currency": "USD"}]}

An amount is a number with at most 8 decimal places, and may be negative. `revision` is optional, and should change whenever the statement does. A 404 for the first page means that there's no statement. A 429, or a 408 or 5xx with `Retry-After`, asks for a back-off.

## What's proved and what's tested
Proved:
- A conversion is within half a minor unit of the exact value, a tie goes to even, and no amount is refused if its exact value in minor units fits in 64 bits. Choosing the rate and the currency's decimal places is only tested.
- Converting the statements gives as many lines as they have items. Matching loses, repeats and invents no line, and puts two lines together exactly when they have the same distributor, quarter and recording. Each such group is in exactly one category. Collecting the pages and printing the tables are only tested.
- A group with several fetched lines is always a duplicate, and one whose total has changed is never a match.
- Matching gives the same result for the fetched lines in any order. That the printed report is then the same is only tested.
- A run is only remembered after its report has been written without an error.
- The HTTP client is only called once the limiter has allowed it, and each call is then counted. That one call makes one request is only tested.

Only tested, against scripted servers, simulated crashes and disk failures, and real servers:
- The limiter keeps each distributor within its limit, counting retries and earlier runs with the same `--data` folder.
- A back-off is honored, and delays no other distributor.
- A failed or killed run loses no restatement, and runs that overlap take turns.

All lines are held in memory. Two million took 18 seconds and 2.4 GB.
