#!/usr/bin/env python3
"""However the two outputs are named, a run that succeeds leaves both where they were asked for."""
import itertools
import json
import os
import subprocess
import tempfile
from pathlib import Path

SCHEDULE = {
    "start": "2027-03-01",
    "calendars": [{"name": "site", "week": ["mon", "tue", "wed", "thu", "fri"]}],
    "tasks": [{"id": "A", "days": 6, "not_before": "2027-03-03"}],
}

# Each name, and the file that it leads to.
NAMES = {
    "a": "a",
    "./a": "a",
    "folder/../a": "a",
    "soft_link": "a",
    "hard_link": "a",
    "b": "b",
    "missing": "missing",
    "link_to_missing": "missing",
}


def convert(out, report_to):
    command = [os.environ["PROGRAM"], "in.json", "--out", out]
    return subprocess.run(command, stdout=report_to, stderr=subprocess.PIPE, text=True)


def enter_new_folder():
    os.chdir(tempfile.mkdtemp(dir=top))
    Path("in.json").write_text(json.dumps(SCHEDULE))
    Path("a").touch()
    Path("b").touch()
    os.mkdir("folder")
    os.symlink("a", "soft_link")
    os.link("a", "hard_link")
    os.symlink("missing", "link_to_missing")


top = os.getcwd()
enter_new_folder()
report = convert("a", subprocess.PIPE).stdout
table = Path("a").read_text()
assert "Pinned dates: 1" in report and "2027-03-03" in table

for case in itertools.product(NAMES, NAMES, ["w", "a"]):
    out, report_name, mode = case
    enter_new_folder()
    with open(report_name, mode) as file:
        code = convert(out, file).returncode
    found = (code, Path(out).read_text(), Path(report_name).read_text())
    expected = (2, "", "") if NAMES[out] == NAMES[report_name] else (0, table, report)
    assert found == expected, (case, found)

# Nothing replaces a pipe or a device, so the two outputs can share one.
assert convert("/dev/stdout", subprocess.PIPE).stdout == table + report
assert convert("/dev/null", subprocess.DEVNULL).returncode == 0

# The report may go to a file that never had a name.
with tempfile.TemporaryFile("w+", dir=top) as file:
    assert convert("a", file).returncode == 0
    file.seek(0)
    assert file.read() == report
