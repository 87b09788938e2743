# Reviews

## 2027-01-07, of d8f90e4
One bug was found, and it's a narrow one. Everything here was seen with the built program, against scripted servers. Unless it says otherwise, the label's currency is EUR, the quarter is 2026-Q1, USD is at 0.92, and the folder is new.

### The bug: two different codes that aren't ISRCs are taken for one recording
**Input.** North uses its own codes, of release, disc and track, and serves:

    {"period": "2026-Q1", "page": 1, "pages": 1, "lines": [
      {"recording": "TRACK-1001-1-12", "amount": 10, "currency": "USD"},
      {"recording": "TRACK-1001-11-2", "amount": 20, "currency": "USD"}]}

**The right answer** is two New lines, of 9.20 and 18.40, each under the code that was sent. Neither is an ISRC, whose hyphens fall as in `GB-AAA-26-00001`, and NOTES.md says that any other code has to match exactly. `TRACK-101-1-12` and `TRACK-101-11-2` do come out that way.

**The program** lists both as Duplicated under `TRACK1001112`, which north never sent, and exits with 0.

It can hide a change too. Serve just the first code at 10 USD and run, and then serve just the second at 10 USD. The second report should have one line Missing and one New, but has one Matched. The totals are right in both cases.

### For the owner to decide
README.md or NOTES.md names or allows each of these, but each could hurt. The worst is first.

1. **A trial with a shorter window lets a real run break the limit.** This is the open question in NOTES.md. With 2 requests in 10 s, I made two real runs, a trial whose config said 2 in 1 s, and another real run. That one sent at once, as the fourth request in 1.2 s, with no warning. Rule 4 has no exception for this.
2. **Renaming a distributor drops its back-off, even if you wait a window as README.md says.** With a window of 1 s, north answered 429 with `Retry-After: 3600`, and I stopped the run. After a rename, the same url was asked again 2.5 s later. A trial with the new name does it too. Rule 5 has no exception for this.
3. **Ctrl-C during a request loses that request's back-off.** The answer was 429 with `Retry-After: 600`, and the next run asked again after 60 s. Any Ctrl-C during a request, even in a trial, also costs the next run up to 60 s.
4. **A trial with another url can hold up real runs.** I pointed north at a test server, which answered 503 with `Retry-After: 86400`. The next real run then began a day's wait for the real north, which had asked for nothing.
5. **With no `revision`, a statement that changes between pages loses a line without warning.** Pages [A, B] and [C, D] became [B, C] and [D] after the first was read. The report had A, B and D, but not C, which was there throughout.
6. **A change of details' names can hide money that moves between stores, for good.** Two stores swapped 10 and 20 USD just as a second detail was added. That report and the next had it all as Matched.
7. **A `Retry-After` that isn't standard counts as none, so the wait is 1 s.** I saw it with `2,4`, with a date that ends in `UTC` or `-0000`, and with an ISO date. A 403's `Retry-After` is ignored, and the run fails.
8. **One address can be listed twice, as `localhost` and as `127.0.0.1`.** Its money is then counted twice.
9. **A mistyped path in a url gives exit code 0,** with its statements listed as not compared, since every page is a 404.
10. **Some fair things are refused, though never silently.** `"revision": null`, or `"pages": 0` for an empty statement, fails the whole run. A config inside the `--data` folder, as with `--data .`, is denied, and so is a `reports/` that links out of that folder. README.md mentions neither of those two.

### What else was tried, and held
- **Pages and config:** 4,003 amounts, half of them ties, against exact fractions; the largest and smallest amounts, and exponents; 25 label currencies; deep, repeated and ill-formed extra fields; control characters and a 5 MB code; odd names of details; repeated keys; slips in `--trial` and the other options.
- **Servers:** back-offs with broken, stalled and unsized bodies; pages that break off; a run suspended for over 60 s as a 429 came; 299 distributors backing off beside one that wasn't; 14 runs and trials against random faults, within the limit.
- **The folder:** eight runs and trials at once; 100 kills aimed at the end of a run, which lost no restatement and left no part of a copy; emptied files, links, and a folder swapped during a run; closed and full output.
- **Size:** 5,000 pages took 12 s, and 40,000 quarters 89 s. Twelve runs of 500,000 lines each, with two details, left a `last-run.json` of 1.3 GB, and the next run took 13 s.

Restarts, changes of date, power cuts and https weren't tried.

## 2027-01-07, of a988eff
A second look at the same code, where the review above didn't look, and with the same setup. One more bug was found. The one above is still open.

### The bug: a failed run with a lower limit lets the next run break the real limit
**Input.** North allows 5 requests in 10 s, and its statement has five pages. South is a second distributor. Do these one straight after another, in one folder:
1. Run with that config. North is sent 5 requests.
2. Run with `--trial` and a config whose only change is that north's `requests` is 1. South answers 403 after 0.2 s, so the trial exits with 1 while it's waiting for north, which it has sent nothing.
3. Run with the first config, with south working again.

**The right answer** is that the third run sends north nothing until 10 s after the first, by SPEC.md and rule 4 in NOTES.md. It does wait if the second run has the first config. No name or window was changed, and no config allowed more than 5, so this isn't the open question in NOTES.md.

**The program** sent 4 requests at once, so north had **9 in 0.42 s**. It gave no warning, and exited with 0.

README.md advises keeping the real limits in a trial's config. But the same happens if the second run is a real one, as when a limit is mistyped and then put right, and README.md has no warning of that.

### For the owner to decide
README.md or NOTES.md allows each of these, but each could hurt. The worst is first.

1. **Running from another folder silently starts a new history.** From a subfolder, with `--config ../reconcile.json`, a line that had gone from 10 to 5 USD was New, and not Restated. That run also sent at once, against a limit of 1 in 60 s. Nothing says that a new `--data` folder was made.
2. **One distributor's back-off holds up other runs that don't use it.** While a run waited out north's `Retry-After: 3600`, a trial for south alone had sent nothing after 15 s, and only said that it was waiting for the lock. Rule 5 says that no other distributor is delayed.
3. **A statement that's taken down looks like one that never came.** After a run found 1,000 USD, a 404 gave a report of all zeros, and `north 2026-Q1` under "No statement, so not compared". It doesn't say that any money had been reported.
4. **A restatement among duplicates is never under Restated.** Lines of 10 and 20 USD became 10 and 2. They were Duplicated, with the change of -16.56, and the summary had nothing Restated. One line of 12 USD in the next run was Matched.
5. **One distributor's failure lengthens another's wait.** With 2 in 10 s, north had two requests at 0 s, and south failed the run at 8 s. A run at 11 s waited until 18 s, though north's window was empty.
6. **Over https, a whole page with no length is refused if the server closes without a TLS `close_notify`,** as a plain Python server does. The run failed after five tries, and said to set `Request.allow_close_delimited`, which a user can't. The same page is accepted over http.
7. **Some details aren't compared as they look.** `Curaçao` with a composed and a decomposed `ç` gave two New lines, and no duplicate. The flag emoji of Scotland and of Wales were taken for one value, and so as Duplicated.
8. **A response can use up the memory quickly.** A body of 3 GB took 3 GB in 3 s, and was only then refused for being over 1 GiB. NOTES.md says that there's no largest page.

### What else was tried, and held
- **Restarts and dates:** 19 cases, with the date set forward or back, with and without a boot id, and with windows of up to a year. Each wait was as README.md says. I wrote the usage files to stand for these, and didn't restart the machine or set its clock.
- **https:** TLS 1.2 and 1.3; untrusted, expired and misnamed certificates; broken handshakes and records; back-offs that break off; 100 distributors at once.
- **Older versions:** folders written by builds of 32e36e9, 6186cf3, 8b7c1f6 and 5b4d0dd open, with their lines and requests. One from 75f9483, partway through the first job, has its usage file refused as damaged.
- **Saving:** a write that fails at each of the three kinds of file loses no restatement. A trace shows each file and its folder synced before the next step, but no power was cut. A made-up `last-run.json` of 4.4 GB, with 21 million lines, took 29 s and 11 GB.
- **Odd input:** 39 kinds of response, such as interim ones, folded headers and other encodings; urls with queries, and IPv6; odd names in `reports/` and for `--data`; a config from a pipe or a link; closed standard error; the decimal places of 52 currencies.
- **Endings:** SIGINT, SIGTERM and SIGHUP during a wait forgot no request. Of 150 runs that one distributor failed at a random moment, none left a request for the next to wait for.
