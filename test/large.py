#!/usr/bin/env python3
"""Converts 3,000 random tasks with the built program, and checks the files that it writes."""
import csv
import json
import os
import random
import subprocess
from collections import defaultdict
from datetime import date, timedelta
from decimal import Decimal

START = date(2027, 3, 1)
WEEK = ["mon", "tue", "wed", "thu", "fri", "sat", "sun"]
CALENDARS = [
    {"name": "site", "week": WEEK[:5], "holidays": [f"{year}-12-24" for year in range(2027, 2060)]},
    {"name": "structural", "week": WEEK[:6]},
    {"name": "shutdowns", "week": WEEK[5:]},
]
rng = random.Random(1)


def random_task(number):
    links = [
        {
            "from": f"T{rng.randrange(max(0, number - 40), number)}",
            "kind": rng.choice(["FS", "FS", "SS", "FF", "SF"]),
            "lag": rng.randint(-3, 5),
        }
        for _ in range(min(number, 2))
    ]
    return {
        "id": f"T{number}",
        "days": rng.randint(0, 20),
        "cost": rng.randint(0, 99_999),
        "calendar": rng.choice(CALENDARS)["name"],
        "links": links,
    }


def convert(*options, **fields):
    """Returns the rows, once their pins have been compared with the report's."""
    with open("in.json", "w") as file:
        json.dump({"start": str(START), "calendars": CALENDARS, "tasks": tasks, **fields}, file)
    command = [os.environ["PROGRAM"], "in.json", "--out", "out.csv", *options]
    report = subprocess.run(command, check=True, capture_output=True, text=True).stdout
    with open("out.csv", newline="") as file:
        rows = list(csv.DictReader(file))
    reported = [line.split()[0] for line in report.split("\n\n")[1].splitlines()[2:]]
    assert reported == [row["id"] for row in rows if row["not_before"]]
    return rows


def check_totals_and_get_dates(rows, tasks):
    pieces = defaultdict(list)
    for row in rows:
        if row["kind"] not in ("wait", "done wait"):
            pieces[row["original"]].append(row)
    for task in tasks:
        assert sum(int(row["days"]) for row in pieces[task["id"]]) == task["days"]
        assert sum(Decimal(row["cost"]) for row in pieces[task["id"]]) == task["cost"]
    return {task: (own[0]["start"], own[-1]["finish"]) for task, own in pieces.items()}


def check_links_give_dates(rows):
    """Schedules the rows as a tool with no calendars would. A link from a later row is a KeyError."""
    ends = {}
    for row in rows:
        limits = [START] + [ends[earlier] for earlier in row["predecessors"].split(";") if earlier]
        if row["not_before"]:
            limits.append(date.fromisoformat(row["not_before"]))
        ends[row["id"]] = max(limits) + timedelta(int(row["days"]))
        if int(row["days"]) > 0:
            assert row["start"] == str(max(limits)), row
            assert row["finish"] == str(ends[row["id"]] - timedelta(1)), row


def working_days(task, first, end):
    calendar = next(each for each in CALENDARS if each["name"] == task["calendar"])
    days = (first + timedelta(offset) for offset in range((end - first).days))
    return [
        str(day)
        for day in days
        if WEEK[day.weekday()] in calendar["week"] and str(day) not in calendar.get("holidays", [])
    ]


def add_progress(task, status):
    """Starts most tasks near their planned start, and leaves some of them unfinished."""
    planned = date.fromisoformat(task.pop("start"))
    del task["finish"]
    past = working_days(task, max(START, planned + timedelta(rng.randint(-9, 9))), status)
    if not past or rng.random() < 0.02:
        return
    task["actual_start"] = past[0]
    if task["days"] == 0:
        task["actual_finish"] = past[0]
    elif len(past) >= task["days"] and rng.random() < 0.95:
        task["actual_finish"] = past[task["days"] - 1]
    else:
        task["remaining"] = rng.randint(1, 20)
        task["days"] = len(past) + task["remaining"]


def check_progress(rows, dates, status):
    for row in rows:
        is_done = row["kind"] in ("done", "done wait")
        assert (row["start"] < status) == (row["finish"] < status) == is_done, row
    for task in tasks:
        start, finish = dates[task["id"]]
        assert start == task["actual_start"] if "actual_start" in task else start >= status, task
        assert finish == task["actual_finish"] if "actual_finish" in task else finish >= status, task


tasks = [random_task(number) for number in range(3000)]
rng.shuffle(tasks)

flat = convert()
check_links_give_dates(flat)
dates = check_totals_and_get_dates(flat, tasks)
assert dates == check_totals_and_get_dates(convert("--keep-calendars"), tasks)

# The dates that a task may state are the ones that the file shows for it.
for task in tasks:
    task["start"], task["finish"] = dates[task["id"]]
assert convert() == flat

# The same job, halfway through.
status = sorted(start for start, _ in dates.values())[len(tasks) // 2]
for task in tasks:
    add_progress(task, date.fromisoformat(status))
flat = convert(status_date=status)
check_links_give_dates(flat)
dates = check_totals_and_get_dates(flat, tasks)
check_progress(flat, dates, status)
with_calendars = convert("--keep-calendars", status_date=status)
assert dates == check_totals_and_get_dates(with_calendars, tasks)
check_progress(with_calendars, dates, status)

# The work that's left of it.
left = [task for task in tasks if "actual_finish" not in task]
flat = convert("--skip-finished", status_date=status)
check_links_give_dates(flat)
for rows in flat, convert("--skip-finished", "--keep-calendars", status_date=status):
    assert [row["id"] for row in rows] == [str(number + 1) for number in range(len(rows))]
    assert {row["original"] for row in rows} == {task["id"] for task in left}
    assert check_totals_and_get_dates(rows, left) == {task["id"]: dates[task["id"]] for task in left}
