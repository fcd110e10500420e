#!/usr/bin/env python3
"""Runs README.md's example and routine as they're printed there, with $PROGRAM as tmp/main.

The routine is also changed as README.md says, for the first day and for a new cutoff.
"""
import itertools, json, os, pathlib, re, select, shlex, shutil, signal, subprocess, time
from common import HEADER, PROGRAM, write_table

PROJECT = pathlib.Path(__file__).resolve().parent.parent
README = (PROJECT / "README.md").read_text()
OFFICE = pathlib.Path("office").resolve()


def in_readme(pattern):
    [found] = re.findall(pattern, README, re.M | re.S)
    return found


def edited(routine, *changes):
    for old, new in changes:
        assert routine.count(old) == 1, f"the routine doesn't have {old} once"
        routine = routine.replace(old, new)
    return routine


DAILY = in_readme(r"^```sh\n(.*?)^```")
FIRST = edited(DAILY, (in_readme(r"On the first day,.*?leave out\s+`(.*?)`"), ""))
NEW_CUTOFF, OLD_CUTOFF = in_readme(r"write `([^`]*)` in place of\s+`(.*?)`")
CHANGING = edited(DAILY, (OLD_CUTOFF, NEW_CUTOFF), (
    "yesterday=2027-01-05 day=2027-01-06 midnight=2027-01-07",
    "yesterday=2027-01-06 day=2027-01-07 midnight=2027-01-08"))


def files():
    return {path: path.read_bytes() for folder in ["states", "bills"]
            for path in (OFFICE / folder).iterdir()}


def save(reads, *options):
    """Returns the lines and the state of one plain run."""
    command = [PROGRAM, "roads.csv", "-", "--limit", "10m", "--save", "plain", *options]
    lines = subprocess.check_output(command, input=(HEADER + reads).encode(), cwd=OFFICE)
    return lines, (OFFICE / "plain").read_bytes()


class Day:
    """A day in January, with the state that it starts from, and its right bill and state."""

    def __init__(self, number, routine, reads, *options):
        self.routine, self.name = routine, f"2027-01-{number:02}"
        self.bill = OFFICE / f"bills/{self.name}.jsonl"
        self.state = OFFICE / f"states/{self.name}"
        self.old_state = OFFICE / f"states/2027-01-{number - 1:02}"
        self.resumed = (OFFICE / "plain").read_bytes()
        until = f"2027-01-{number + 1:02}T00:00:00Z"
        self.lines, self.saved = save(reads, "--resume", "plain", "--until", until, *options)
        (OFFICE / f"reads/{self.name}.csv").write_text(HEADER + reads)

    def begin(self):
        for path in files():
            path.unlink()
        self.old_state.write_bytes(self.resumed)

    def run(self):
        return subprocess.run(["sh", "-c", self.routine], cwd=OFFICE, input=b"", capture_output=True,
                              timeout=120)

    def check_done(self):
        assert self.bill.read_bytes() == self.lines, f"{self.name}: the bill is wrong"
        assert self.state.read_bytes() == self.saved, f"{self.name}: the state is wrong"

    def check_safe(self):
        """What has to hold at every moment."""
        assert self.old_state.read_bytes() == self.resumed, f"{self.name}: the old state has changed"
        if self.bill.exists():
            self.check_done()

    def finish(self):
        outcome = self.run()
        assert outcome.returncode == 0, outcome.stderr
        self.check_done()

    def check_rerun_does_nothing(self):
        before = files()
        outcome = self.run()
        assert files() == before, f"{self.name}: running it again changes its bill or a state"
        assert (outcome.returncode, outcome.stdout) == (0, f"{self.name} is done\n".encode()), outcome


def add_pauses(path, program):
    """Wraps a program so that, before and after it, it says where it is and waits for a line."""
    def pause(when):
        return f"echo paused {when} {path.name} >&2; read -r _"
    path.write_text(f'#!/bin/sh\n{pause("before")}\n{shlex.quote(program)} "$@"; status=$?\n'
                    f'{pause("after")}\nexit $status\n')
    path.chmod(0o755)


class Start:
    """A start of a day's routine, which pauses before and after each program that it runs.

    If it takes more than `patience` seconds to pause, it's taken to be waiting for another start.
    """

    def __init__(self, day, patience=120):
        self.day, self.patience = day, patience
        self.shell = subprocess.Popen(
            [shutil.which("sh"), "-c", day.routine], cwd=OFFICE, env={"PATH": str(OFFICE / "pausing")},
            stdin=subprocess.PIPE, stdout=subprocess.DEVNULL, stderr=subprocess.PIPE, bufsize=0,
            start_new_session=True)
        self.wait_for_pause()

    def wait_for_pause(self):
        self.place = None
        while select.select([self.shell.stderr], [], [], self.patience)[0]:
            line = self.shell.stderr.readline().decode()
            if not line or line.startswith("paused "):
                self.place = line.removeprefix("paused ").strip()
                break
        self.day.check_safe()

    def step(self, count=1):
        """Returns whether it has paused again."""
        for _ in range(count):
            if self.place:
                self.shell.stdin.write(b"\n")
                self.wait_for_pause()
        return bool(self.place)

    def go_to(self, place):
        while self.place != place:
            assert self.step(), f"it never pauses {place}"

    def go_to_printing(self):
        self.go_to("before main")
        self.shell.stdin.write(b"\n")
        deadline = time.monotonic() + 120
        while not any(path.stat().st_size for path in (OFFICE / "bills").iterdir()):
            assert time.monotonic() < deadline, "it prints nothing"
            time.sleep(0.001)

    def let_go(self):
        """It pauses no more."""
        self.shell.stdin.close()
        self.shell.stdin = None

    def kill(self):
        os.killpg(self.shell.pid, signal.SIGKILL)
        self.finish()

    def finish(self):
        self.shell.communicate(timeout=120)
        self.day.check_safe()
        return self.shell.returncode


def at_each_pause(day):
    """Yields a new start of the day at its first pause, then one at its second, and so on."""
    for count in itertools.count():
        day.begin()
        start = Start(day)
        if not start.step(count):
            assert start.finish() == 0
            return
        yield start


def new_office(tags):
    """Each tag drives in the morning of 6 January, and again just before midnight."""
    shutil.rmtree(OFFICE, ignore_errors=True)
    for folder in ["states", "bills", "reads", "tmp", "pausing"]:
        (OFFICE / folder).mkdir(parents=True)
    add_pauses(OFFICE / "tmp/main", PROGRAM)
    for word in set(re.findall(r"[a-z]+", DAILY)):
        if shutil.which(word):
            add_pauses(OFFICE / "pausing" / word, shutil.which(word))
    write_table(OFFICE / "roads.csv", [("A", "B", 60, 300)])
    save("", "--cutoff", "30d", "--until", "2027-01-06T00:00:00Z")

    reads = "".join(f"car{tag},{gantry},2027-01-06T{hour}:{minute}:00Z,2027-01-06T{hour}:58:00Z\n"
                    for hour in ["08", "23"] for tag in range(tags)
                    for gantry, minute in [("A", 55), ("B", 57)])
    days = [Day(6, DAILY, reads, "--cutoff", "30d"),
            Day(7, CHANGING, "", "--cutoff", "45d", "--change-cutoff")]
    for day, at in zip(days, ["09:07", "00:07"]):
        billed = [(line["type"], line["at"], line["tag"]) for line in map(json.loads, day.lines.splitlines())]
        assert billed == sorted(("trip", f"{day.name}T{at}:00.000Z", f"car{tag}") for tag in range(tags))
    return days


def check_newcomer():
    """The example, and then a trial of the routine, in a folder that has only what's been built."""
    folder = pathlib.Path("newcomer")
    shutil.copytree(PROJECT / "example", folder / "example")
    (folder / "tmp").mkdir()
    (folder / "tmp/main").symlink_to(PROGRAM)

    def shell(commands):
        return subprocess.check_output(["sh", "-c", commands], cwd=folder, text=True, timeout=120)

    shown = in_readme(r"^```json\n(.*?)^```")
    assert shell(in_readme(r"^    stet build\n(.*?)\n\n")) == shown
    shell(in_readme(r"^    (mkdir .*?)\n\n"))
    shell(FIRST)
    assert (folder / "bills/2027-01-06.jsonl").read_text() == shown


def check_finished_days(days):
    days[0].begin()
    for day in days:
        day.finish()
        day.old_state.unlink()
        day.check_rerun_does_nothing()
        day.old_state.write_bytes(day.resumed)
        day.check_rerun_does_nothing()


def check_every_kill(day):
    for start in at_each_pause(day):
        start.kill()
        day.finish()
        day.old_state.unlink()
        day.check_rerun_does_nothing()


def check_missing_files(day):
    """Whichever of a finished day's other files have been put away, its state stays."""
    others = [day.bill, day.old_state, OFFICE / f"reads/{day.name}.csv", OFFICE / "roads.csv"]
    for choice in itertools.product([False, True], repeat=len(others)):
        day.begin()
        day.finish()
        away = {path: path.read_bytes() for path in itertools.compress(others, choice)}
        for path in away:
            path.unlink()
        status = day.run().returncode
        assert files().get(day.state) == day.saved, f"no state without {[path.name for path in away]}"
        assert files().get(day.bill) == (day.lines if status == 0 else None)
        for path, contents in away.items():
            path.write_bytes(contents)


def check_no_day_is_passed_over(today, tomorrow):
    for start in at_each_pause(today):
        start.kill()
        goes_on = tomorrow.run().returncode == 0
        assert goes_on == today.bill.exists(), f"a kill {start.place} goes unnoticed"
        today.finish()
        tomorrow.finish()


def check_every_overlap(day, is_stopped):
    """Wherever one start has got to, a second goes any number of steps, as far as it's let."""
    for lead in itertools.count():
        for count in itertools.count():
            day.begin()
            first = Start(day)
            if not first.step(lead):
                assert first.finish() == 0
                return
            second = Start(day, patience=0.1)
            can_go_further = second.step(count)
            if is_stopped:
                second.kill()
            else:
                second.let_go()
            while first.step():
                pass
            assert first.finish() == 0 and (is_stopped or second.finish() == 0), "one start fails the other"
            day.check_done()
            if not can_go_further:
                break


def check_bad_row_is_put_right():
    """A day that's refused for a bad row needs nothing cleared by hand before it's run again."""
    new_office(0)
    write_table(OFFICE / "roads.csv", [(*pair, 60, 300) for pair in ["AB", "BC", "CD"]])
    (OFFICE / "plain").unlink()
    save("", "--cutoff", "30d", "--until", "2027-01-06T00:00:00Z")
    a, b = (f"{gantry},2027-01-06T{at}:00Z,2027-01-06T{at}:00Z\n"
            for gantry, at in [("A", "08:00"), ("B", "08:02")])
    day = Day(6, DAILY, f"car,{a}car,{b}", "--cutoff", "30d")
    day.begin()

    reads = OFFICE / f"reads/{day.name}.csv"
    reads.write_text(f"{HEADER}car,{a},{b}")
    outcome = day.run()
    assert outcome.returncode == 1 and b"tag: can't be empty, on line 3\n" in outcome.stderr, outcome
    assert not day.bill.exists() and list((OFFICE / "states").iterdir()) == [day.old_state]
    day.check_safe()

    reads.write_text(f"{HEADER}car,{a}car,{b}")
    day.finish()
    [line] = map(json.loads, day.bill.read_bytes().splitlines())
    assert (line["type"], line["at"]) == ("trip", "2027-01-06T08:17:00.000Z"), line
    assert [passage["gantry"] for passage in line["passages"]] == ["A", "B"], line


def check_busy_kills(today, tomorrow):
    for go in [Start.go_to_printing, lambda start: start.go_to("after main")]:
        today.begin()
        start = Start(today)
        go(start)
        start.kill()
        assert not today.bill.exists()
        today.finish()
        tomorrow.finish()


def check_busy_second_start(today, tomorrow, is_stopped):
    today.begin()
    first = Start(today)
    first.go_to_printing()
    second = Start(today)
    second.let_go()
    time.sleep(0.1)
    if is_stopped:
        second.kill()

    first.let_go()
    while first.shell.poll() is None or second.shell.poll() is None:
        today.check_safe()
        time.sleep(0.001)
    assert first.finish() == 0 and (is_stopped or second.finish() == 0)
    today.check_done()
    tomorrow.finish()


check_newcomer()

quiet_days = new_office(3)
for quiet_day in quiet_days:
    check_missing_files(quiet_day)
    check_every_kill(quiet_day)
    check_every_overlap(quiet_day, is_stopped=True)
    check_every_overlap(quiet_day, is_stopped=False)
check_no_day_is_passed_over(*quiet_days)

first_day = quiet_days[0]
first_day.routine = FIRST
check_every_kill(first_day)

check_bad_row_is_put_right()

busy_days = new_office(75_000)
check_finished_days(busy_days)
check_busy_kills(*busy_days)
check_busy_second_start(*busy_days, is_stopped=True)
check_busy_second_start(*busy_days, is_stopped=False)
