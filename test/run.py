#!/usr/bin/env python3
"""Runs the built program, $PROGRAM, against real servers in real time. It starts in an empty folder.

The report is compared with a model that uses exact fractions. LINE_COUNT sets the input's size.
"""

import json
import os
import random
import subprocess
import threading
import time
from collections import defaultdict, namedtuple
from fractions import Fraction
from http.server import BaseHTTPRequestHandler, ThreadingHTTPServer
from itertools import zip_longest

LINE_COUNT = int(os.environ.get("LINE_COUNT", 60_000))
PAGES = 6
PERIODS = ["2025-Q4", "2026-Q1"]
LIMITS = {"north": 5, "south": 8, "west": 1000}  # requests in a second
RATES = {"2025-Q4": {"USD": "0.5", "JPY": "0.006123"}, "2026-Q1": {"USD": "0.921", "JPY": "0.0059"}}
CURRENCIES = ["EUR", "USD", "JPY"]
FIRST_NAMES = {"north": ["store", "territory"], "south": [], "west": ["store"]}
SECOND_NAMES = {"north": ["territory", "store"], "south": [], "west": ["store", "territory"]}
BACK_OFF_SECONDS = 2
BOOT_ID_FILE = "/proc/sys/kernel/random/boot_id"

Line = namedtuple("Line", "details currency amount cents")

rng = random.Random(1)
statements = {}
arrivals = defaultdict(list)


class Distributor(BaseHTTPRequestHandler):
    def do_GET(self):
        path, page = self.path.split("?page=")
        _, name, _, period = path.split("/")
        arrivals[name].append(time.monotonic())
        if name == "north" and len(arrivals[name]) == 2:
            return self.respond(429, b"", {"Retry-After": BACK_OFF_SECONDS})

        lines = ",".join(
            f'{{"recording":"{recording}","amount":{amount},"currency":"{currency}",{json.dumps(fields)[1:]}'
            for recording, amount, currency, fields in statements[name, period][int(page) - 1 :: PAGES]
        )
        body = f'{{"period":"{period}","page":{page},"pages":{PAGES},"lines":[{lines}]}}'
        self.respond(200, body.encode(), {})

    def respond(self, status, body, headers):
        self.send_response(status)
        for name, value in {"Content-Length": len(body), **headers}.items():
            self.send_header(name, str(value))
        self.end_headers()
        self.wfile.write(body)

    def log_message(self, *_):
        pass


def random_line():
    recording = f"GBAAA{rng.randrange(LINE_COUNT // 8):07}"
    amount = f"{rng.randrange(-1000, 99_000) / 1000:.3f}"
    fields = {"store": rng.choice(["Spotify", " Spotify ", "Apple"]), "territory": rng.choice(["GB", "US", None])}
    return recording, amount, rng.choice(CURRENCIES), fields


def lines_by_recording(names):
    found = defaultdict(list)
    for (name, period), lines in statements.items():
        for recording, amount, currency, fields in lines:
            details = ", ".join(f"{each}={(fields[each] or '').strip()}" for each in sorted(names[name]))
            exact = Fraction(amount) * Fraction(RATES[period].get(currency, 1)) * 100
            # Python rounds ties to even.
            found[name, period, recording].append(Line(details, currency, Fraction(amount), round(exact)))
    return dict(found)


def cents(lines):
    return sum(line.cents for line in lines)


def stated(lines, currency):
    return sum(line.amount for line in lines if line.currency == currency)


def category(before, now):
    if len({line.details for line in now}) < len(now):
        return "Duplicated"
    if not now:
        return "Missing from this run"
    if not before:
        return "New since the last run"
    is_stated_alike = all(stated(before, each) == stated(now, each) for each in CURRENCIES)
    return "Matched" if cents(before) == cents(now) and is_stated_alike else "Restated"


def expected_rows(earlier, fetched, with_other_names):
    """Returns each row's first three cells, Before, Now, Change and details, by category."""
    rows = defaultdict(list)
    for recording in sorted(earlier.keys() | fetched.keys()):
        before, now = sorted(earlier.get(recording, [])), sorted(fetched.get(recording, []))
        if recording[0] in with_other_names:
            groups = [(before, now, [(line, None) for line in before] + [(None, line) for line in now])]
        else:
            groups = []
            for details in sorted({line.details for line in before + now}):
                sides = [[line for line in lines if line.details == details] for lines in (before, now)]
                groups.append((*sides, list(zip_longest(*sides))))

        for before, now, pairs in groups:
            for number, (old, new) in enumerate(pairs, 1):
                change = [cents(now) - cents(before)] if number == len(pairs) else []
                cells = [old and old.cents, new and new.cents, *change]
                rows[category(before, now)].append([*recording, *cells, (old or new).details])
    return rows


def expected_totals(earlier, fetched):
    accounts = defaultdict(lambda: ([], []))
    for side, run in enumerate([earlier, fetched]):
        for (name, period, *_), lines in run.items():
            for line in lines:
                accounts[name, period, line.currency][side].append(line)

    rows = []
    for (name, period, currency), (earlier_lines, lines) in sorted(accounts.items()):
        before, now = stated(earlier_lines, currency), stated(lines, currency)
        converted = round(now * Fraction(RATES[period].get(currency, 1)) * 100)
        rounded = [Fraction(converted, 100), Fraction(converted - cents(lines), 100)]
        rows.append([name, period, currency, before, now, now - before, *rounded])
    return rows + [["Total", sum(row[-2] for row in rows), sum(row[-1] for row in rows)]]


def reported_totals(report):
    _title, _heading, *rows, total = map(str.split, report.split("\n\n")[2].splitlines())
    return [[*row[:3], *map(Fraction, row[3:])] for row in rows] + [[total[0], *map(Fraction, total[1:])]]


def reported_rows(report):
    rows = defaultdict(list)
    for section in report.split("\n\n")[3:]:
        title, _heading, *lines = section.splitlines()
        for line in lines:
            words = [word for word in line.split() if word not in CURRENCIES and "=" not in word]
            cells = [None if cell == "-" else int(cell.replace(".", "")) for cell in words[5:]]
            rows[title].append([*words[:3], *cells, " ".join(word for word in line.split() if "=" in word)])
    return rows


def reconcile(names, *options):
    config = {
        "currency": "EUR",
        "rates": {period: {code: float(rate) for code, rate in rates.items()} for period, rates in RATES.items()},
        "distributors": [
            {
                "name": name,
                "url": f"http://127.0.0.1:{server.server_port}/{name}",
                "limit": {"requests": limit, "seconds": 1},
                "details": names[name],
            }
            for name, limit in LIMITS.items()
        ],
    }
    with open("reconcile.json", "w") as file:
        json.dump(config, file)

    started = time.monotonic()
    run = subprocess.run([os.environ["PROGRAM"], *options, *PERIODS], capture_output=True, text=True, timeout=300)
    assert run.returncode == 0, run.stderr
    print(f"a run took {time.monotonic() - started:.1f} s")
    return run.stdout


server = ThreadingHTTPServer(("127.0.0.1", 0), Distributor)
threading.Thread(target=server.serve_forever, daemon=True).start()

for name in LIMITS:
    for period in PERIODS:
        statements[name, period] = [random_line() for _ in range(LINE_COUNT // len(LIMITS) // len(PERIODS))]
first = lines_by_recording(FIRST_NAMES)
first_report = reconcile(FIRST_NAMES)

for lines in statements.values():
    lines[::10] = [random_line() for _ in lines[::10]]
    lines[1::10] = [(recording, f"{amount}1", *rest) for recording, amount, *rest in lines[1::10]]
    rng.shuffle(lines)
second = lines_by_recording(SECOND_NAMES)
trial_report = reconcile(SECOND_NAMES, "--trial")
second_report = reconcile(SECOND_NAMES)

assert trial_report == second_report.replace("\n", " (trial, not remembered)\n", 1)
assert sorted(os.listdir("reconcile-data/reports")) == ["0001.txt", "0002.txt"]
for name, report in {"0001.txt": first_report, "0002.txt": second_report}.items():
    with open(f"reconcile-data/reports/{name}", "rb") as file:
        assert file.read() == report.encode(), f"{name} isn't what was printed"

assert reported_rows(first_report) == expected_rows({}, first, [])
assert reported_totals(first_report) == expected_totals({}, first)
expected = expected_rows(first, second, ["west"])
reached = {(title, row[0]) for title, rows in expected.items() for row in rows}
assert len(reached) == 5 * len(LIMITS), "each distributor's lines should reach every category"
assert reported_rows(second_report) == expected
assert reported_totals(second_report) == expected_totals(first, second)

for name, limit in LIMITS.items():
    times = arrivals[name]
    assert all(late - early > 1 for early, late in zip(times, times[limit:])), f"{name} was sent too many"
assert arrivals["north"][2] - arrivals["north"][1] >= BACK_OFF_SECONDS

# The program goes on without a boot id, so nothing else would show that it can't read the real one.
if os.path.exists(BOOT_ID_FILE):
    with open(BOOT_ID_FILE) as boot_id, open("reconcile-data/usage-north.json") as usage:
        assert json.load(usage)["stamp"].get("boot_id") == boot_id.read().strip()
