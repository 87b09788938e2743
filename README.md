# Royalty statement reconciler

Fetches each distributor's statements for a range of quarters, converts every line to the label's currency, and compares the lines with the last run's by distributor, quarter, recording and any details, such as a store and a territory.

    reconcile FIRST LAST [--config FILE] [--data FOLDER] [--trial]

To build it and try it on two sample distributors:

    stet build
    cd example
    python3 -m http.server 8401 --bind 127.0.0.1 2> /dev/null &
    sleep 1
    ../tmp/main 2026-Q1 2026-Q1
    sed -i.bak 's/120.50/110.50/' north/statements/2026-Q1
    ../tmp/main 2026-Q1 2026-Q1    # reports a restatement of -9.20
    mv north/statements/2026-Q1.bak north/statements/2026-Q1
    kill $!

## The report
It goes to standard output, with a summary, the statement totals, and then a table for each category. A category's table shows the amounts as stated and as converted, and the change. A row ends with its line's details, as in `store=Spotify, territory=GB`.

| Category | For that distributor, quarter, recording and details |
|-|-|
| Restated | there's one line, and its converted amount, or the stated sum in any currency, differs from the last run's |
| Duplicated | there's more than one line, whether or not their amounts agree |
| New since the last run | there's one line, and the last run had none |
| Missing from this run | there's no line, and the last run had some |
| Matched | there's one line, with the same converted amount and stated sums as in the last run |

An ISRC matches in either case, and may have a single hyphen after any of its second, fifth and seventh characters, as in `GB-AAA-26-00001`. A code with a hyphen anywhere else is the distributor's own, like any other code, and keeps its hyphens and case. If an earlier version remembered such a code without its hyphens, one report may have it as Missing and New.

**After you add, change or remove a distributor's `details`,** each of its statements is compared by recording the next time that it's served, and then remembered under the new names. In that one report, all of a recording's lines go in one category: Duplicated if two of this run's agree in all their details, or else New or Missing if only one run has the recording, or else Restated or Matched by the two runs' sums. Each line has its own row, the last run's first.

**Statement totals** tie the report to a payment. There's a row for each distributor, quarter and stated currency that has a line in either run. The stated sums are exact. Converted is this run's sum at the quarter's rate, rounded once, and Rounding is how much more that is than the lines' own converted amounts. So total Converted, less total Rounding, is the summary's total Now.

**A statement that isn't there** is listed under "No statement, so not compared". If it has remembered lines, its row gives their number and the sum of their converted amounts as they were then, as in `north 2026-Q1 (last served with 2 lines, 929.66)`. Those lines are kept, and stay out of the summary and the totals.

The next run compares with this one, so a restatement is only in one real run's report. Runs are remembered in the `--data` folder, which is `reconcile-data` by default. If no real run is remembered there, a run or a trial says so on standard error before it sends anything, and carries on. If you didn't expect this, you may be in the wrong folder:

    reconcile: no earlier run in reconcile-data, so there's nothing to compare with

**A copy of each real run's report is kept in `reports/` in that folder,** as `0001.txt`, `0002.txt` and so on. A new copy's number is one more than the highest there, and files with other names are ignored. The program never changes or deletes a copy. You may delete any, or all of `reports/`, and no later report is different for it.

It exits with 0 after a whole report, whatever is in it. Otherwise it exits with 1 for trouble with a distributor, 2 for a mistake in the arguments or the config, and 3 if it can't use its folder, print or save the copy.

## Trying a run
With `--trial`, a run fetches the statements, compares them with the last real run and prints the report that a real run would, with ` (trial, not remembered)` at the end of its first line. It isn't remembered, leaves no copy and uses up no number, so you can try as often as you need. It exits as a real run does, except that it has no need of `reports/`.

To check a new rate before it counts, as here in `example` while the sample distributors are being served:

    sed 's/0.92/0.93/' reconcile.json > try.json
    ../tmp/main 2026-Q1 2026-Q1 --trial --config try.json    # shows what the rate would restate

If that's right, put the rate in `reconcile.json` and run without `--trial`. If it isn't, there's nothing to undo.

**A trial's requests are real,** so they count toward each distributor's limit, and a back-off that it's given is honored. The next run may have to wait for those. Give a trial the same `--data` folder as your real runs.

## The config
This is `reconcile.json` by default, and [example/reconcile.json](example/reconcile.json) shows all of it.
- `currency` is the label's currency.
- `rates` says, for each quarter, what one unit of each other currency is worth in the label's, to at most 12 decimal places.
- `distributors` gives each one's `name`, `url` and `limit`, which is at most so many `requests` in any window of so many `seconds`.
- A distributor may have `details`, such as `["store", "territory"]`, which names the fields that tell its lines apart. The names are in any order. They must be distinct, and not blank, `recording`, `amount` or `currency`.

Each run or trial goes by the limit in its own config. It counts every request that earlier ones in its `--data` folder sent within that window, whatever limits they had, so you can change a limit at any time.

**Renaming a distributor forgets its requests, and drops any back-off too,** since both are remembered by its name. So let one window pass before the next run, and any back-off end, or it may be sent more than its limit, or be asked too soon. That goes for trials too, so keep the real names in a config that you try.

## What a distributor serves
`GET URL/statements/2026-Q1?page=1` returns a page, and pages count from 1:

    {"period": "2026-Q1", "page": 1, "pages": 3, "revision": "7",
     "lines": [{"recording": "GBAAA2600001", "amount": 120.50, "currency": "USD"}]}

An amount is a number with at most 8 decimal places, within 92 billion of zero. A field that's named in `details` is a string, or else is absent or null, which counts as blank. Other fields are ignored. `revision` is an optional string, and should change whenever the statement does. A 404 for the first page means that there's no statement. A 429, or a 408 or 5xx with `Retry-After`, asks for a back-off.

`Retry-After` may be a number of seconds, a list of them such as `2,4` of which the longest counts, an HTTP date, a date that ends in `UTC` or in an offset such as `+0100`, or an ISO date and time with `Z` or an offset. **Any other value that isn't blank counts as 60 seconds,** even if the distributor meant longer, and the run says that it couldn't read it. A 403 fails the run, with or without one.

A back-off is honored however long it is, even by later runs. If a distributor asked for one by mistake, stop the run and delete `usage-NAME.json` from the `--data` folder. That also forgets its recent requests.

## Waits between runs
Limits and back-offs carry over from one run to the next. After a restart, the time that has passed is what the date says. Without a restart, setting the date forward shortens no wait.

A restart is noticed by the system's boot id, which is read from `/proc/sys/kernel/random/boot_id`. **Where there's none to be read,** as on a Mac or Windows, **or a usage file is an older version's,** a restart is only noticed if the uptime is lower than when that file was saved. Otherwise just the difference in uptime counts, so a run may wait out a window or a back-off that's already over.

## What's proved and what's tested
The proofs start from the config and the pages as they were read, and cover the calls that return. Reading the arguments, the config and a page's JSON is only tested, and so is that the program doesn't panic.

### The lines
Proved:
- A range has each of its quarters once. A statement's items are the lines of all of its pages, each page once. Asking every distributor for every quarter, and noticing that a `revision` has changed, are only tested.
- Each item becomes its own line, with its distributor, quarter, amount and currency, converted at that quarter's rate into the minor units of the label's currency. Converting only fails for a rate that's lacking or an amount that's too large. How many decimal places a currency has is only tested.
- A conversion is within half a minor unit of the exact value, a tie goes to even, and no amount that was read is refused if its exact value in minor units fits in 64 bits.
- Matching loses, repeats and invents no line. Two lines are grouped exactly when they have the same distributor, quarter, recording and details. If the names in a statement's `details` have changed, just the first three count. Noticing that change is only tested.
- Each group is in exactly one category, by the rules under "The report". If no line has changed, nothing is restated, new or missing.
- Whatever details are named, a recording whose stated sum has changed in any currency is never wholly Matched.
- Each statement that was served has one total for each currency that it has a line in, in either run. Its stated sums are exact, its Converted is within half a minor unit with a tie going to even, and its Rounding is Converted less its lines' own amounts. None of that depends on details. Total Converted, less total Rounding, is the sum of this run's converted lines.
- The groups are the same for the items in any order, in this run or the last.
- The lines are compared with just what's remembered of the statements that were served. Those statements then have this run's lines and no others, and every other statement's lines are kept, equal ones included.
- A run is only remembered after its whole report has been printed, and saved as a new file, without an error. The report and what's remembered come from one comparison. A real run that succeeds has been remembered.
- A copy is only ever saved from a whole report, and saving one never replaces or deletes another.
- Whether it succeeds or fails, a trial isn't remembered and saves no copy. Its report comes from the same comparison as a real run's, with just the mark added to the first line.

Only tested:
- **All of the report's text.** The proofs stop at the groups and the statement totals. So it's only tested that each line is printed once, under the right heading and with the right amounts. The same goes for the summary, the Change and Total cells, and the list of statements that aren't there, with what each was last served with.
- The printed report is the same whatever order the pages come in, and the summary's Total is the same whatever details are named.
- Which spellings of a recording's code or a detail's value count as the same.
- Mistakes in `details` are refused.
- `--trial` is read rightly, and a trial doesn't make `reports/`. Its report and exit code agree with a real run's in its place, and the requests that it saves change no later report.
- A run says that there's no earlier one just if no real run is remembered.
- Two spellings of one distributor's url are refused.
- A copy gets the right folder and number, and no other file is saved over it. A kill, a power cut or a failing disk leaves neither part of a copy nor a remembered run without one.
- What's saved reads back the same, a failed or killed run loses no restatement, and runs that overlap take turns.

### Limits and back-offs
Proved:
- The limiter only allows a request if the last window has room for it and every back-off is over. It asks for no wait beyond a window after the latest request, or the end of a back-off if that's later.
- Over any series of runs, each with any limit, and even ones that are killed during a request, no request takes a distributor over the limit of the run that sends it, and none is sent during a back-off that was saved. This is proved of [a model](src/pacing_model.stet) that drives the real limiter.
- If two runs both have a boot id, the time that's counted between them after a restart is just what the date says, whichever uptime is longer. If nobody has set the date, it's all of the time that has passed.
- The program takes each of the model's steps. A limiter starts from the limit and the usage file that it's given, after waiting for any request that a killed run left under way. Every request waits for the limiter, is saved before it's sent, is tried once and is counted after it ends. The wait that's read from a 408, 429 or 5xx is given to the limiter and saved before the next request. That the model leaves out nothing else that the program does is only tested.

Those proofs assume that:
- Every run and trial gives a distributor the same name, and uses the same `--data` folder, one run at a time.
- A request reaches the distributor, if at all, before it ends here. One whose run is killed arrives within 60 seconds of being saved.
- The monotonic clock doesn't go back, and no more time is counted between runs than has passed. It's proved that it takes both a restart and a date set forward to break that, given that the uptime keeps time and the boot id changes just at a restart.
- Nothing else changes the `--data` folder. That includes an earlier version, which only kept the requests that counted toward its own limit.

Only tested, against scripted servers, simulated crashes and disk failures, and real servers:
- Each distributor's limiter is given its own limit and usage file.
- A back-off delays no other distributor, and is saved even if another one's failure ends the run.
- A request waits no longer than NOTES.md allows, so an earlier run's longer window adds no wait. A usage file stays small, and `Retry-After`, the clocks and the boot id are read rightly.
- Trials and real runs count each other's requests and back-offs.
- An older version's usage file still opens.
- One try makes one request on the network, and the wait for a killed run's request lasts as long as was worked out.

Checked at run time: the program panics if it ever counts a request that the window has no room for.

All lines are held in memory. Comparing two million with two million took about 10 seconds and 3.3 GB, or 17 seconds and 6 GB with two details on each.
