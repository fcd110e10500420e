#!/usr/bin/env python3
"""Runs README.md's two routines, exactly as they're printed there, with $PROGRAM as tmp/main."""
import json, os, pathlib, re, shutil, subprocess

README = (pathlib.Path(__file__).resolve().parent.parent / "README.md").read_text()
PROGRAM = os.environ["PROGRAM"]
OFFICE = pathlib.Path("office").resolve()
HEADER = "tag,gantry,time,arrived\n"
DAILY, CHANGING = re.findall(r"^```sh\n(.*?)^```", README, re.M | re.S)


def files():
    return {path: path.read_bytes() for folder in ["states", "bills"]
            for path in (OFFICE / folder).iterdir()}


def save(reads, *options):
    """Returns the lines and the state of one plain run."""
    command = [PROGRAM, "roads.csv", "-", "--limit", "10m", "--save", "plain", *options]
    lines = subprocess.check_output(command, input=(HEADER + reads).encode(), cwd=OFFICE)
    return lines, (OFFICE / "plain").read_bytes()


class Day:
    """A day in January, with the state that it starts from, and its right bill and state."""

    def __init__(self, number, routine, reads, *options):
        self.routine, self.name = routine, f"2027-01-{number:02}"
        self.bill = OFFICE / f"bills/{self.name}.jsonl"
        self.state = OFFICE / f"states/{self.name}"
        self.old_state = OFFICE / f"states/2027-01-{number - 1:02}"
        self.resumed = (OFFICE / "plain").read_bytes()
        until = f"2027-01-{number + 1:02}T00:00:00Z"
        self.lines, self.saved = save(reads, "--resume", "plain", "--until", until, *options)
        (OFFICE / f"reads/{self.name}.csv").write_text(HEADER + reads)

    def begin(self):
        for path in files():
            path.unlink()
        self.old_state.write_bytes(self.resumed)

    def run(self):
        return subprocess.run(["sh", "-c", self.routine], cwd=OFFICE, capture_output=True, timeout=120)

    def check_done(self):
        assert self.bill.read_bytes() == self.lines, f"{self.name}: the bill is wrong"
        assert self.state.read_bytes() == self.saved, f"{self.name}: the state is wrong"

    def finish(self):
        outcome = self.run()
        assert outcome.returncode == 0, outcome.stderr
        self.check_done()

    def check_rerun_does_nothing(self):
        before = files()
        outcome = self.run()
        assert files() == before, f"{self.name}: running it again changes its bill or a state"
        assert (outcome.returncode, outcome.stdout) == (0, f"{self.name} is done\n".encode()), outcome


def new_office(tags):
    """Each tag drives in the morning of 6 January, and again just before midnight."""
    shutil.rmtree(OFFICE, ignore_errors=True)
    for folder in ["states", "bills", "reads", "tmp"]:
        (OFFICE / folder).mkdir(parents=True)
    (OFFICE / "tmp/main").symlink_to(PROGRAM)
    (OFFICE / "roads.csv").write_text("from,to,shortest,longest\nA,B,1m,5m\n")
    save("", "--cutoff", "30d", "--until", "2027-01-06T00:00:00Z")

    reads = "".join(f"car{tag},{gantry},2027-01-06T{hour}:{minute}:00Z,2027-01-06T{hour}:58:00Z\n"
                    for hour in ["08", "23"] for tag in range(tags)
                    for gantry, minute in [("A", 55), ("B", 57)])
    days = [Day(6, DAILY, reads, "--cutoff", "30d"),
            Day(7, CHANGING, "", "--cutoff", "45d", "--change-cutoff")]
    for day, time in zip(days, ["09:07", "00:07"]):
        billed = [(line["type"], line["at"], line["tag"]) for line in map(json.loads, day.lines.splitlines())]
        assert billed == sorted(("trip", f"{day.name}T{time}:00.000Z", f"car{tag}") for tag in range(tags))
    return days


def check_finished_days(days):
    days[0].begin()
    for day in days:
        day.finish()
        day.old_state.unlink()
        day.check_rerun_does_nothing()
        day.old_state.write_bytes(day.resumed)
        day.check_rerun_does_nothing()


busy_days = new_office(75_000)
check_finished_days(busy_days)
