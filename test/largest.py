#!/usr/bin/env python3
"""Runs the built server at its limits: the longest gap, the fullest history, the most whole
turns, the most changes, many clerks, a million accounts and more connections than it has room for.

The test runner sets PROGRAM and PORT.
"""
import collections
import contextlib
import datetime
import os
import resource
import socket
import subprocess
from concurrent.futures import ThreadPoolExecutor

PORT = int(os.environ["PORT"])
MOST = 99_999_999  # on an eight-digit dial


class Clerk:
    def __init__(self):
        self.socket = socket.create_connection(("127.0.0.1", PORT), timeout=60)
        self.lines = self.socket.makefile()

    def say(self, request, status=""):
        """Returns the reply's lines, the last of which has to begin with `status`."""
        self.socket.sendall(f"{request}\n".encode())
        reply = [self.lines.readline()]
        while reply[-1].startswith("- "):
            reply.append(self.lines.readline())
        assert reply[-1].startswith(status), (request, reply[-1])
        return reply

    def report(self, request, yes_to=("same_meter", "rollover")):
        """Enters figures that have no mistakes, and returns the reply to confirming them."""
        reply = self.say(request)
        while reply[-1].startswith("ASK"):
            question = reply[-1].split()[1]
            reply = self.say("YES" if question.endswith(yes_to) else "NO")
        return self.say("CONFIRM UNUSUAL")

    def expect_months(self, account, day, night):
        months = self.say(f"MONTHS {account}", f"OK actual day {day} night {night} ")[:-1]
        actual = [line.split() for line in months if "estimated" not in line]
        assert sum(int(words[3]) for words in actual) == day
        assert sum(int(words[5]) for words in actual) == night


def longest_gap():
    clerk = Clerk()
    clerk.say("OPEN GAP 1970-01-01 M 8 0 1 999999999 999999999", "OK")
    assert len(clerk.say("ESTIMATE GAP 2025-12", "OK")) == 56 * 12 + 1
    assert len(clerk.report(f"READ GAP 2026-01-01 {MOST} 0")) == 56 * 12 + 1
    clerk.expect_months("GAP", MOST, MOST)
    assert len(clerk.report("AMEND GAP 1970-01-01 M 50000000 1")) == 56 * 12 + 1
    clerk.expect_months("GAP", MOST - 50_000_000, MOST)
    assert len(clerk.report("WITHDRAW GAP 2026-01-01")) == 56 * 12 + 1
    assert len(clerk.say("MONTHS GAP", "OK actual day 0 night 0 ")) == 56 * 12 + 1
    clerk.say(f"READ GAP 2026-01-01 {'0' * 980}.999 0.999", "ERR too_many_digits")
    assert len(clerk.report(f"REPLACE GAP 2026-01-01 {MOST}.999 0.999 N 8 0 0")) == 56 * 12 + 1
    clerk.expect_months("GAP", MOST - 50_000_000, MOST)


def fullest_history():
    """Each day's reading is 1 less than the last, which is the most that a dial can count."""
    clerk = Clerk()
    clerk.say(f"OPEN FULL 1970-01-01 M 8 {MOST} {MOST} 999999999 999999999", "OK")
    for days in range(1, 2_001):
        date = datetime.date(1970, 1, 1) + datetime.timedelta(days)
        outcome = clerk.report(f"READ FULL {date} {MOST - days} {MOST - days}")[-1]
        assert outcome.startswith("OK stored" if days < 2_000 else "ERR full"), outcome
    clerk.say("ESTIMATE FULL 2025-12", "OK")
    clerk.say("READ FULL 2026-01-01 999999999 999999999", "ASK")
    assert len(clerk.say("HISTORY FULL", "OK")) == 2 * 2_000
    clerk.expect_months("FULL", 1_999 * MOST, 1_999 * MOST)

    # Each withdrawal joins one more day to a period, which keeps all its turns.
    for days in range(1_800, 1_901):
        date = datetime.date(1970, 1, 1) + datetime.timedelta(days)
        outcome = clerk.report(f"WITHDRAW FULL {date}", ("rollover", "turns"))[-1]
        assert outcome.startswith("OK withdrawn" if days < 1_900 else "ERR full"), outcome
    assert clerk.report("AMEND FULL 1972-01-01 M 0 0")[-1].startswith("ERR full")
    clerk.expect_months("FULL", 1_999 * MOST, 1_999 * MOST)


def amend_last_entry():
    """The 2,000th entry is misheard, and is put right."""
    clerk = Clerk()
    clerk.say("OPEN K 2015-01-01 M1 5 20000 07000 3000 1500", "OK")
    for days in range(1, 1_999):
        date = datetime.date(2015, 1, 1) + datetime.timedelta(days)
        clerk.report(f"READ K {date} {20_000 + 8 * days} {7_000 + 4 * days}")
    assert clerk.report("READ K 2020-06-22 36092 14996")[-1].startswith("OK stored")
    assert clerk.report("AMEND K 2020-06-22 M1 35992 14996")[-1] == "OK amended K 2020-06-22\n"


def amend_until_full():
    """After a restart, the same account takes 99 more changes, and no more readings."""
    clerk = Clerk()
    clerk.say("MONTHS K", "OK actual day 15992 night 7996 estimated day 0 night 0\n")
    assert clerk.report("READ K 2020-06-23 36000 15000")[-1].startswith("ERR full")
    assert clerk.report("REPLACE K 2020-06-23 36000 15000 M2 5 0 0")[-1].startswith("ERR full")
    for _ in range(99):
        assert clerk.report("AMEND K 2020-06-22 M1 35992 14996") == ["OK amended K 2020-06-22\n"]
    for request in ("AMEND K 2020-06-22 M1 35992 14996", "WITHDRAW K 2020-06-22"):
        assert clerk.report(request)[-1].startswith("ERR full")


def most_turns():
    """Each turn that's agreed to raises the forecast. Replacements on one day raise it fastest, and
    the longest gap then multiplies it."""
    clerk = Clerk()
    clerk.say("OPEN TURNS 1970-01-01 M 8 0 0 999999999 999999999", "OK")
    reports = [f"REPLACE TURNS 1970-01-02 {{}} {{}} M{i} 8 0 0" for i in range(998)]
    reports += [f"READ TURNS {date} {{}} {{}}" for date in ("1970-12-31", "2026-01-01")]
    total, shown = [0, 0], [0, 0]
    for report in reports:
        words = clerk.say(report.format(0, 0))[1].split()
        used = [int(words[i]) + (MOST + 1) // 2 for i in (4, 6)]  # A tie goes to more turns.
        figures = [(shown[i] + used[i]) % (MOST + 1) for i in (0, 1)]
        outcome = clerk.report(report.format(*figures), ("same_meter", "rollover", "turns"))[-1]
        assert outcome.endswith(f" used day {used[0]} night {used[1]}\n"), (used, outcome)
        total = [total[i] + used[i] for i in (0, 1)]
        shown = figures if report.startswith("READ") else [0, 0]
    turns = f" turns day {used[0] // (MOST + 1)} night {used[1] // (MOST + 1)}\n"
    assert any(line.endswith(turns) for line in clerk.say("HISTORY TURNS", "OK"))
    clerk.say("ESTIMATE TURNS 2026-12", "OK")
    clerk.expect_months("TURNS", *total)
    amendment = f"AMEND TURNS 2026-01-01 M997 {figures[0]} {figures[1]}"
    assert clerk.report(amendment, ("rollover", "turns")) == ["OK amended TURNS 2026-01-01\n"]


def most_changes():
    """Changes fill the history as readings do, and a withdrawn reading keeps its place."""
    clerk, opened = Clerk(), datetime.date(1970, 1, 1)
    clerk.say("OPEN CHANGES 1970-01-01 M 8 0 0 3650 3650", "OK")
    for week in range(1, 1_000):
        date = opened + datetime.timedelta(weeks=week)
        clerk.report(f"READ CHANGES {date} {70 * week} {70 * week}")
    for week in range(1, 1_000, 2):
        date = opened + datetime.timedelta(weeks=week)
        assert clerk.report(f"AMEND CHANGES {date} M {70 * week + 9} {70 * week}")[-1][:2] == "OK"
        assert clerk.report(f"WITHDRAW CHANGES {date}")[-1][:2] == "OK"
    assert clerk.report("READ CHANGES 2026-01-01 200000 200000")[-1].startswith("ERR full")
    for size in range(2_000, 2_101):
        outcome = clerk.report("AMEND CHANGES 1970-01-01 M 0 0")[-1]
        assert outcome.startswith("OK amended" if size < 2_100 else "ERR full"), outcome
    history = clerk.say("HISTORY CHANGES", "OK")[:-1]
    assert sum(not line.startswith("-  ") for line in history) == 2_100
    clerk.expect_months("CHANGES", 70 * 998, 70 * 998)


def longest_changes():
    """A history is filled with records that each list every month since 1970."""
    clerk = Clerk()
    clerk.say("OPEN LONG 1970-01-01 M 8 0 0 999999999 999999999", "OK")
    reading = "READ LONG 2026-01-01 50000000 50000000"
    for _ in range(999):
        assert len(clerk.report(reading)) == 56 * 12 + 1
        assert len(clerk.report("WITHDRAW LONG 2026-01-01")) == 56 * 12 + 1
    assert clerk.report(reading)[-1].startswith("OK stored")
    assert len(clerk.say("HISTORY LONG", "OK")) == 1_999 * (56 * 12 + 1) + 2
    for day in range(100):
        assert len(clerk.report(f"AMEND LONG 2026-01-01 M {day * 100_000} 0")) == 56 * 12 + 1
    assert clerk.report("WITHDRAW LONG 2026-01-01")[-1].startswith("ERR full")
    assert len(clerk.say("HISTORY LONG", "OK")) == 2_099 * (56 * 12 + 1) + 100 + 2


def many_clerks():
    clerks = [Clerk() for _ in range(100)]

    def take_calls(number):
        clerk, account = clerks[number], f"HOME-{number}"
        clerk.say(f"OPEN {account} 2025-01-01 M 5 99000 7000 3000 1500", "OK")
        for month in range(1, 12):
            day, night = (99_000 + 250 * month) % 100_000, 7_000 + 120 * month
            clerk.report(f"READ {account} 2025-{month + 1:02}-01 {day} {night}")
        clerk.expect_months(account, 11 * 250, 11 * 120)

    with ThreadPoolExecutor(len(clerks)) as pool:
        list(pool.map(take_calls, range(len(clerks))))


def most_accounts():
    """Several callers at once ask for more than a million accounts, and just a million open."""
    batch = 100

    def open_accounts(number):
        clerk, outcomes = Clerk(), collections.Counter()
        for first in range(0, 5_100, batch):
            clerk.socket.sendall(b"".join(
                f"OPEN H-{number}-{i} 2026-01-01 M 5 20000 7000 3000 1500\n".encode()
                for i in range(first, first + batch)
            ))
            outcomes.update(" ".join(clerk.lines.readline().split()[:2]) for _ in range(batch))
        return outcomes

    with ThreadPoolExecutor(200) as pool:
        outcomes = sum(pool.map(open_accounts, range(200)), collections.Counter())
    assert outcomes == {"OK opened": 1_000_000, "ERR full": 20_000}, outcomes
    assert Clerk().report("READ H-0-0 2026-03-01 20700 7450")[-1].startswith("OK stored")


def too_many_clerks(max_files):
    """The newcomer is turned away, and a clerk who's in the middle of a call isn't."""
    clerks = [Clerk()]
    clerks[0].say("OPEN ANN 2026-01-01 M 5 20000 7000 3000 1500", "OK")
    status = clerks[0].say("READ ANN 2026-03-01 20700 7450", "PROPOSE")[-1]
    while not status.startswith("ERR") and len(clerks) < max_files:
        clerks.append(Clerk())
        status = clerks[-1].say("MONTHS ANN")[-1]
    assert status.startswith("ERR busy"), status
    clerks[0].say("CONFIRM", "OK stored")


@contextlib.contextmanager
def serving(data, max_files=None):
    def limit_files():
        if max_files:
            resource.setrlimit(resource.RLIMIT_NOFILE, (max_files, max_files))

    command = [os.environ["PROGRAM"], "--port", str(PORT), "--data", data]
    server = subprocess.Popen(command, stdout=subprocess.PIPE, preexec_fn=limit_files)
    try:
        assert server.stdout.readline().startswith(b"listening")
        yield
    finally:
        server.terminate()
        exit_code = server.wait()
    assert exit_code == 0


with serving("data"):
    longest_gap()
    fullest_history()
    most_turns()
    most_changes()
    longest_changes()
    many_clerks()
with serving("full"):
    amend_last_entry()
with serving("full"):
    amend_until_full()
with serving("million"):
    most_accounts()
with serving("busy", max_files=256):
    too_many_clerks(max_files=256)
