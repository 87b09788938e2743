# Notes

## Rules that must always hold
1. Every line that was fetched is in the report once, in exactly one category.
2. A converted amount is the nearest minor unit, with ties going to even, so it's never off by more than half a unit.
3. The report is the same whatever order the pages arrive in.
4. No run or trial sends a request that takes a distributor over that run's limit, counting retries, earlier runs and trials, whatever limits those had. There are two exceptions: the distributor was renamed, or the machine was restarted and its date set forward too.
5. A distributor that asks for a back-off gets it, even if it asked a trial, and no other distributor is delayed. The same two exceptions apply, so a rename drops a back-off too.
6. I never miss a restatement: a run that doesn't print its whole report isn't remembered as the last run.
7. Every run that's remembered has left a whole copy of its report, whoever read the output and wherever a crash came. There's never part of a report under a copy's name, and no copy is changed or deleted.
8. A `--data` folder that an earlier version wrote still opens.
9. Details never make or hide money. Whatever names are given, in this run or the last, the summary's Total and the statement totals are the same, and a recording whose stated sum has changed is never wholly Matched.
10. Total Converted, less total Rounding, is the summary's total Now.
11. A trial never changes a later report. However many come between two real runs, with whatever config, and even if they fail or are killed, the second real run's report is what it would have been without them.
12. Apart from its first line, a trial's report is exactly what a real run would have printed in its place.
13. Two codes only match if they're the same code, or the same ISRC.

## Other rules

### What's compared
- A remembered run counts as an earlier one even if it had no lines, but trials, failed runs and copies in `reports/` don't.
- "The last run" is kept for each statement. A run leaves alone what's remembered of other quarters, and of distributors that are no longer in the config. Renaming a distributor makes its lines new.
- A statement that was last served with no lines is treated like one that never came, both when it's taken down and when its details' names change.
- If the last run had duplicates, this run's line is compared with their total. So withdrawing a duplicate shows as a restatement.
- Each line is rounded by itself, and the summary adds up the rounded lines.
- Spaces and invisible characters around a recording's code or a detail's value are ignored, and a value has to match exactly apart from those. A code that has an ISRC's shape is taken for one, even if it's a distributor's own, as `TRACK-1001112` may be.
- Details are put in order byte by byte, so a blank comes first and capitals come before small letters.
- A recording's code of over 60 bytes is printed at the end of its row, before any details.

### The config
- Two distributors can't have the same url, even with another scheme, case of host, escaping or spare slashes. Two names for one host aren't noticed.
- A detail's name is taken exactly as it's written, and is blank if it has only spaces and invisible characters. A line that has a named field twice makes its page unreadable.
- A config that's inside the `--data` folder can't be read, and the run exits with 2.
- A currency that ISO 4217 doesn't list has two decimal places. Changing the label's currency needs a new `--data` folder.

### Failures and the folder
- There's no partial report. The run fails if a page can't be had or read, a statement's `revision` or number of pages changes while it's read, or a rate is lacking.
- A real run prints its report, then saves the copy, and then is remembered. So one that has no report, or can't print it, leaves no copy. One that fails or is killed later may leave a copy and not be remembered, and the next report then shows the same changes.
- Before it sends anything, a run or a trial makes the `--data` folder if there's none, and waits for any other that's using it. Either exits with 3 if it can't write there. A real run makes `reports/` too, or else names it and exits with 3, but a trial doesn't look at that.
- Any name that's four or more digits and then `.txt` counts as a copy's, even `00012.txt`. If you delete the highest, its number may be used again.

### Requests and waits
- A distributor is sent one request at a time, with no sign-in, and it has 60 seconds to finish. Redirects aren't followed. There's no largest page, so an endless response can use up the memory.
- After a back-off, a 408, a 5xx or a broken connection, the wait is 1 second, doubling up to 60, or `Retry-After` if that's longer. One page is given up after 20 back-offs or 5 other such faults.
- `Retry-After` may be a number of seconds, a list of them such as `2,4`, an HTTP date, a date that ends in `UTC` or in an offset such as `+0100`, or an ISO date and time with `Z` or an offset. Of several the longest counts, up to 31 years. A date is by the response's `Date`, which is read in the same forms, or by this machine's clock if it has none that can be read. An ISO date with no offset, a date that ends in a name such as `EST`, and a list with anything in it but seconds and blanks are among the values that can't be read. Those are still back-offs, even on a 408 or 5xx. A 403 is never one, whatever its `Retry-After`.
- A back-off is saved once its response has ended. It's lost if the run is killed or its disk fails before that, if it comes after the request's 60 seconds, or if its headers can't be read. The request itself still counts.
- A run that's failing waits for the requests that are under way, in case one is answered with a back-off, so it can take 60 seconds to end. If a run is killed during a request, the next sends that distributor nothing until the request's 60 seconds are up, since it may still be on its way.
- Every request counts for an extra 20 ms. If a limit is over 64 requests, a request may count for a 64th of a window longer than it has to, or about a 32nd if an earlier run made it.
- Runs with different `--data` folders don't know of each other's requests.

### Clocks and earlier versions
- After a restart, the time that has passed is what the date says. Without one, setting the date forward shortens no wait. Setting it back between runs can lengthen a wait, but not beyond what was left of it when it was saved.
- A restart is noticed by the boot id in `/proc/sys/kernel/random/boot_id`. If that's blank or can't be read, as on a Mac or Windows, or a usage file is an earlier version's, a restart is only noticed if the uptime is lower than when that file was saved. Otherwise just the difference in uptime counts, so a run may wait out a window or a back-off that's already over.
- A `--data` folder that was last used on another machine counts as restarted, so the two machines' dates have to agree.
- A usage file that an earlier version saved only has the requests that counted toward its last run's limit, and each run's are dated at that run's end.
- If an earlier version remembered a distributor's own code without its hyphens, one report may have it as Missing and New.
