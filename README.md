# Royalty statement reconciler

This is a command for the accountant of a small record label. Each quarter the label's distributors publish royalty statements, and sometimes they change old ones. The command fetches the statements, converts every line to the label's currency, and compares the lines with the ones that it saw last time. Its report shows which are restated, duplicated, new, missing or unchanged. It keeps to each distributor's limit on requests, and waits when one asks it to back off.

## Running it
You give it the first and last quarters that you want, as in `reconcile 2026-Q1 2026-Q4`. It reads the rates and the distributors from `reconcile.json`, and remembers each run in the folder `reconcile-data`. You can name others with `--config FILE` and `--data FOLDER`.

The steps below try it on two sample distributors. Run them in order in one shell, starting at the top of this project. The build puts the command in `tmp/main`.

**1. Build it, serve the samples and make a first run.** There's nothing to compare with yet, so north's two lines are new. South lists one recording twice, so its lines are duplicated.

```sh
stet build
cd example
python3 -m http.server 8401 --bind 127.0.0.1 2> /dev/null &
server=$!
sleep 1
../tmp/main 2026-Q1 2026-Q1
```

**2. Try another rate, without it counting.** With USD at 0.93 in place of 0.92, the report has one line restated, by +1.20. Because of `--trial`, this run isn't remembered, so there's nothing to undo.

```sh
sed 's/0.92/0.93/' reconcile.json > try.json
../tmp/main 2026-Q1 2026-Q1 --trial --config try.json
```

**3. Have north change an amount, and run again.**

```sh
sed -i.bak 's/120.50/110.50/' north/statements/2026-Q1
../tmp/main 2026-Q1 2026-Q1
```

The report shows that the label is owed 9.20 EUR less:

```text
Royalty reconciliation for 2026-Q1 to 2026-Q1, in EUR

                        Lines before  Lines now  Before     Now  Change
Restated                           1          1  110.86  101.66   -9.20
Duplicated                         2          2   82.24   82.24    0.00
New since the last run             0          0    0.00    0.00    0.00
Missing from this run              0          0    0.00    0.00    0.00
Matched                            1          1  112.24  112.24    0.00
Total                              4          4  305.34  296.14   -9.20

Statement totals
Distributor  Period   Currency  Stated before  Stated now  Stated change  Converted  Rounding
north        2026-Q1  JPY               18400       18400              0     112.24      0.00
north        2026-Q1  USD               120.5       110.5            -10     101.66      0.00
south        2026-Q1  EUR               82.25       82.25              0      82.25     +0.01
Total                                                                        296.15     +0.01

Restated
Distributor  Period   Recording     Stated before  Stated now  Before     Now  Change
north        2026-Q1  GBAAA2600001      120.5 USD   110.5 USD  110.86  101.66   -9.20  store=Spotify, territory=US

Duplicated
Distributor  Period   Recording     Stated before  Stated now  Before    Now  Change
south        2026-Q1  GBAAA2600001     41.125 EUR  41.125 EUR   41.12  41.12
south        2026-Q1  GBAAA2600001     41.125 EUR  41.125 EUR   41.12  41.12    0.00

Matched
Distributor  Period   Recording     Stated before  Stated now  Before     Now  Change
north        2026-Q1  GBAAA2600002      18400 JPY   18400 JPY  112.24  112.24    0.00  store=Apple, territory=JP
```

**4. Stop the server, and put the samples back as they were.**

```sh
kill $server
mv north/statements/2026-Q1.bak north/statements/2026-Q1
rm -r try.json reconcile-data
```

## Reading the report
The report has a summary, the statement totals, and then a table for each category that has lines. A line is matched with the last real run's by its distributor, its quarter, its recording and any *details*. Those are the fields that your config names to tell a recording's lines apart, such as a store and a territory.

| Category | For that distributor, quarter, recording and details |
|-|-|
| Restated | There's one line, and its converted amount, or the stated sum in any currency, differs from the last run's. |
| Duplicated | There's more than one line, whether or not their amounts agree. |
| New since the last run | There's one line, and the last run had none. |
| Missing from this run | There's no line, and the last run had some. |
| Matched | There's one line, with the same converted amount and stated sums as in the last run. |

A recording's ISRC matches in either case, and may have a single hyphen after any of its second, fifth and seventh characters, as in `GB-AAA-26-00001`. Any other code is the distributor's own, and keeps its hyphens and case.

**The statement totals** tie the report to a payment. There's a row for each distributor, quarter and stated currency that has a line in either run. The stated sums are exact. Converted is this run's sum at the quarter's rate, rounded once, and Rounding is how much more that is than the lines' own converted amounts. So total Converted, less total Rounding, is the summary's total Now.

**A statement that isn't there** is listed under "No statement, so not compared". If it has remembered lines, its row gives their number and the sum of their converted amounts as they were then, as in `north 2026-Q1 (last served with 2 lines, 929.66)`. Those lines are kept, and stay out of the summary and the totals.

The command exits with 0 after a whole report, whatever is in it. Otherwise it exits with 1 for trouble with a distributor, 2 for a mistake in the arguments or the config, and 3 if it can't use its folder, print the report or save the copy.

## What's remembered
The next run compares with this one, so a restatement is only in one real run's report. For that reason, **a copy of each real run's report is kept** in `reports/` in the data folder, as `0001.txt`, `0002.txt` and so on. A new copy's number is one more than the highest there, and files with other names are ignored. The command never changes or deletes a copy. You may delete any of them, or all of `reports/`, and no later report is different for it.

If no real run is remembered in the data folder, the command says so on standard error before it sends anything, and carries on. If you didn't expect that, you may be in the wrong folder.

**A trial** prints the report that a real run would, with ` (trial, not remembered)` at the end of its first line. It isn't remembered and leaves no copy, so you can try as often as you need. It exits as a real run does, except that it has no need of `reports/`. Its requests are real, so give it the same data folder as your real runs.

## The config
[example/reconcile.json](example/reconcile.json) shows all that a config can have.
- `currency` is the label's currency.
- `rates` says, for each quarter, what one unit of each other currency is worth in the label's, to at most 12 decimal places.
- `distributors` gives each one's `name`, `url` and `limit`. The limit is at most so many `requests` in any window of so many `seconds`, which can be up to 365 days.
- A distributor may have `details`, such as `["store", "territory"]`, in any order. The names must be distinct, and not blank, `recording`, `amount` or `currency`.

After you add, change or remove a distributor's `details`, each of its statements is *compared by recording* the next time that it's served, and then remembered under the new names. In that one report, all of a recording's lines go in one category. They're Duplicated if two of this run's agree in all their details, or else New or Missing if only one run has the recording, or else Restated or Matched by the two runs' sums. Each line has its own row, the last run's first.

## Limits and back-offs
Each run or trial keeps to the limit in its own config. It counts every request that earlier ones in its data folder sent within that window, whatever limits they had, so you can change a limit at any time.

A back-off is honored however long it is, even by later runs. If a distributor asked for one by mistake, stop the run and delete `usage-NAME.json` from the data folder. That also forgets its recent requests.

**Renaming a distributor forgets its requests and any back-off,** since both are remembered by its name. So before the next run, let one window pass and any back-off end. For the same reason, keep the real names in a config that you try.

## What a distributor serves
`GET URL/statements/2026-Q1?page=1` returns a page, and pages count from 1:

```json
{"period": "2026-Q1", "page": 1, "pages": 3, "revision": "7",
 "lines": [{"recording": "GBAAA2600001", "amount": 120.50, "currency": "USD"}]}
```

An amount is a number with at most 8 decimal places, within 92 billion of zero. A field that's named in `details` is a string, or else is absent or null, which counts as blank. Other fields are ignored. `revision` is an optional string, and should change whenever the statement does.

A 404 for the first page means that there's no statement, and a 403 fails the run. A 429, or a 408 or 5xx with `Retry-After`, asks for a back-off. If a `Retry-After` isn't blank and can't be read, it counts as 60 seconds, even if the distributor meant longer, and the run says so. [NOTES.md](NOTES.md) lists the forms that are read, along with the other finer rules.

## What's proved and what's tested
A rule that's proved holds for every input, and one that's tested has only been tried on some. `stet prove --thorough` checks the proofs, and `stet test --thorough --scripts` runs the tests.

The proofs start from the config and the pages as they were read, and don't cover a run that crashes on a bug or never ends. Reading the arguments, the config and a page's JSON is only tested, and so is that there are no such crashes.

### The money
These are proved:
- A range has each of its quarters once. A statement's lines are those of all of its pages, each page once.
- Every line keeps its distributor, quarter, amount and currency, and is converted at that quarter's rate. The result is within half a minor unit, such as a cent, of the exact value, and a tie goes to even. Converting only fails if a rate is lacking or the exact number of minor units doesn't fit in 64 bits.
- Matching loses, repeats and invents no line. Two lines are matched together exactly when they have the same distributor, quarter, recording and details, or just the first three if their statement is compared by recording.
- Every line is in exactly one category, by the rules under "Reading the report". If no line has changed, nothing is restated, new or missing.
- Whatever details are named, if a recording's stated sum has changed in any currency, its lines aren't all Matched.
- The lines are matched in the same way whatever order they came in, in this run or the last.
- Each statement that was served has one total for each currency that it has a line in, in either run. Its stated sums are exact, its Converted is rounded as a line is, and its Rounding is Converted less its lines' own amounts. None of that depends on details. Total Converted, less total Rounding, is the sum of this run's converted lines.

These are only tested:
- **All of the report's text is only tested.** The proofs stop at the lines' categories and the statement totals, so they don't show that each line is printed once, under the right heading and with the right amounts. The same goes for the summary, the Change and Total cells, and the list of statements that aren't there.
- The printed report is the same whatever order the pages come in, and the summary's Total is the same whatever details are named.
- Every distributor is asked for every quarter, and a change of `revision` or of the details' names is noticed.
- Each currency has the right number of decimal places, and the right spellings of a code or a detail count as the same.
- Mistakes in `details` are refused, and so are two spellings of one distributor's url.

### What's remembered, and trials
These are proved:
- A run's lines are compared with just what's remembered of the statements that were served. Those statements then have this run's lines and no others, and every other statement's lines are kept.
- A run is only remembered after its whole report has been printed, and saved as a new file, without an error. The report and what's remembered come from one comparison. A real run that succeeds has been remembered.
- A copy is only ever saved from a whole report, and saving one never replaces or deletes another.
- Whether it succeeds or fails, a trial isn't remembered and saves no copy. Its report is made as a real run's is, with just the mark added to the first line.

These are only tested:
- What's saved reads back the same, a failed or killed run loses no restatement, and runs that overlap take turns.
- A copy gets the right folder and number, and no other file is saved over it. A kill, a power cut or a failing disk leaves neither part of a copy nor a remembered run without one.
- `--trial` is read rightly, and a trial doesn't make `reports/`. Its report and exit code agree with a real run's in its place, and its requests change no later report.
- A run says that there's no earlier one just if no real run is remembered.
- A data folder that an earlier version wrote still opens.

### The requests
These are proved:
- A request is only allowed if the last window has room for it and every back-off is over. The wait that's worked out for that is never beyond a window after the latest request, or the end of a back-off if that's later.
- Over any series of runs, each with any limit, and even if some are killed during a request, no request takes a distributor over the limit of the run that sends it, and none is sent during a back-off that was saved. This is proved of [a model of those runs](src/pacing_model.stet), which uses the program's own code to decide on each wait.
- The program takes each step that the model does. A run starts from the limit and the saved requests that it's given, after waiting for any request that a killed run left under way. Every request waits for its turn, is saved before it's sent, is tried once and is counted after it ends. The wait that's read from a 408, 429 or 5xx is applied and saved before the next request.
- If the system tells of its restarts, as Linux does, the time that's counted across a restart is just what the date says. If nobody has set the date, that's all of the time that has passed.

Those proofs assume four things:
- Every run and trial gives a distributor the same name, and uses the same data folder, one run at a time.
- Nothing else changes that folder, not even an earlier version of this program.
- A request reaches the distributor, if at all, before it ends here. One whose run is killed arrives within 60 seconds of being saved.
- The machine's timer never goes back, and no more time is counted between runs than has passed. It's proved that it takes both a restart and a date set forward to count more, if the system reports its uptime and its restarts rightly.

These are only tested, against scripted servers, simulated crashes and disk failures, and real servers:
- The model leaves out nothing else that the program does, and each distributor is given its own limit and its own saved requests.
- A back-off delays no other distributor, and is saved even if another one's failure ends the run.
- A request waits no longer than NOTES.md allows, so an earlier run's longer window adds no wait. The file of saved requests stays small.
- `Retry-After`, the clocks and the signs of a restart are read rightly.
- Trials and real runs count each other's requests and back-offs.
- One try makes one request on the network, and the wait for a killed run's request lasts as long as was worked out.

The program also checks each request as it counts it, and stops if the window had no room for it.

## How much it can handle
All lines are held in memory. Comparing two million with two million took 10 to 30 seconds, depending on the machine, and about 3 GB. With two details on each line it took about 6 GB.
