# Reviews

## 2027-01-07, of d8f90e4
One bug was found, and it's a narrow one. Everything here was seen with the built program, against scripted servers. Unless it says otherwise, the label's currency is EUR, the quarter is 2026-Q1, USD is at 0.92, and the folder is new.

### The bug: two different codes that aren't ISRCs are taken for one recording
**Input.** North uses its own codes, of release, disc and track, and serves:

    {"period": "2026-Q1", "page": 1, "pages": 1, "lines": [
      {"recording": "TRACK-1001-1-12", "amount": 10, "currency": "USD"},
      {"recording": "TRACK-1001-11-2", "amount": 20, "currency": "USD"}]}

**The right answer** is two New lines, of 9.20 and 18.40, each under the code that was sent. Neither is an ISRC, whose hyphens fall as in `GB-AAA-26-00001`, and NOTES.md says that any other code has to match exactly. `TRACK-101-1-12` and `TRACK-101-11-2` do come out that way.

**The program** lists both as Duplicated under `TRACK1001112`, which north never sent, and exits with 0.

It can hide a change too. Serve just the first code at 10 USD and run, and then serve just the second at 10 USD. The second report should have one line Missing and one New, but has one Matched. The totals are right in both cases.

### For the owner to decide
README.md or NOTES.md names or allows each of these, but each could hurt. The worst is first.

1. **A trial with a shorter window lets a real run break the limit.** This is the open question in NOTES.md. With 2 requests in 10 s, I made two real runs, a trial whose config said 2 in 1 s, and another real run. That one sent at once, as the fourth request in 1.2 s, with no warning. Rule 4 has no exception for this.
2. **Renaming a distributor drops its back-off, even if you wait a window as README.md says.** With a window of 1 s, north answered 429 with `Retry-After: 3600`, and I stopped the run. After a rename, the same url was asked again 2.5 s later. A trial with the new name does it too. Rule 5 has no exception for this.
3. **Ctrl-C during a request loses that request's back-off.** The answer was 429 with `Retry-After: 600`, and the next run asked again after 60 s. Any Ctrl-C during a request, even in a trial, also costs the next run up to 60 s.
4. **A trial with another url can hold up real runs.** I pointed north at a test server, which answered 503 with `Retry-After: 86400`. The next real run then began a day's wait for the real north, which had asked for nothing.
5. **With no `revision`, a statement that changes between pages loses a line without warning.** Pages [A, B] and [C, D] became [B, C] and [D] after the first was read. The report had A, B and D, but not C, which was there throughout.
6. **A change of details' names can hide money that moves between stores, for good.** Two stores swapped 10 and 20 USD just as a second detail was added. That report and the next had it all as Matched.
7. **A `Retry-After` that isn't standard counts as none, so the wait is 1 s.** I saw it with `2,4`, with a date that ends in `UTC` or `-0000`, and with an ISO date. A 403's `Retry-After` is ignored, and the run fails.
8. **One address can be listed twice, as `localhost` and as `127.0.0.1`.** Its money is then counted twice.
9. **A mistyped path in a url gives exit code 0,** with its statements listed as not compared, since every page is a 404.
10. **Some fair things are refused, though never silently.** `"revision": null`, or `"pages": 0` for an empty statement, fails the whole run. A config inside the `--data` folder, as with `--data .`, is denied, and so is a `reports/` that links out of that folder. README.md mentions neither of those two.

### What else was tried, and held
- **Pages and config:** 4,003 amounts, half of them ties, against exact fractions; the largest and smallest amounts, and exponents; 25 label currencies; deep, repeated and ill-formed extra fields; control characters and a 5 MB code; odd names of details; repeated keys; slips in `--trial` and the other options.
- **Servers:** back-offs with broken, stalled and unsized bodies; pages that break off; a run suspended for over 60 s as a 429 came; 299 distributors backing off beside one that wasn't; 14 runs and trials against random faults, within the limit.
- **The folder:** eight runs and trials at once; 100 kills aimed at the end of a run, which lost no restatement and left no part of a copy; emptied files, links, and a folder swapped during a run; closed and full output.
- **Size:** 5,000 pages took 12 s, and 40,000 quarters 89 s. Twelve runs of 500,000 lines each, with two details, left a `last-run.json` of 1.3 GB, and the next run took 13 s.

Restarts, changes of date, power cuts and https weren't tried.
