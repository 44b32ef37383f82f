#!/usr/bin/env python3
"""Converts 3,000 random tasks with the built program, and checks the files that it writes."""
import csv
import json
import os
import random
import subprocess
from collections import defaultdict
from datetime import date, timedelta
from decimal import Decimal

START = date(2027, 3, 1)
WEEK = ["mon", "tue", "wed", "thu", "fri", "sat", "sun"]
CALENDARS = [
    {"name": "site", "week": WEEK[:5], "holidays": [f"{year}-12-24" for year in range(2027, 2060)]},
    {"name": "structural", "week": WEEK[:6]},
    {"name": "shutdowns", "week": WEEK[5:]},
]
rng = random.Random(1)


def random_task(number):
    links = [
        {
            "from": f"T{rng.randrange(max(0, number - 40), number)}",
            "kind": rng.choice(["FS", "FS", "SS", "FF", "SF"]),
            "lag": rng.randint(-3, 5),
        }
        for _ in range(min(number, 2))
    ]
    return {
        "id": f"T{number}",
        "days": rng.randint(0, 20),
        "cost": rng.randint(0, 99_999),
        "calendar": rng.choice(CALENDARS)["name"],
        "links": links,
    }


def convert(*options):
    """Returns the rows, once their pins have been compared with the report's."""
    with open("in.json", "w") as file:
        json.dump({"start": str(START), "calendars": CALENDARS, "tasks": tasks}, file)
    command = [os.environ["PROGRAM"], "in.json", "--out", "out.csv", *options]
    report = subprocess.run(command, check=True, capture_output=True, text=True).stdout
    with open("out.csv", newline="") as file:
        rows = list(csv.DictReader(file))
    reported = [line.split()[0] for line in report.split("\n\n")[1].splitlines()[2:]]
    assert reported == [row["id"] for row in rows if row["not_before"]]
    return rows


def check_totals_and_get_dates(rows):
    pieces = defaultdict(list)
    for row in rows:
        if row["kind"] != "wait":
            pieces[row["original"]].append(row)
    for task in tasks:
        assert sum(int(row["days"]) for row in pieces[task["id"]]) == task["days"]
        assert sum(Decimal(row["cost"]) for row in pieces[task["id"]]) == task["cost"]
    return {task: (own[0]["start"], own[-1]["finish"]) for task, own in pieces.items()}


def check_links_give_dates(rows):
    """Schedules the rows as a tool with no calendars would. A link from a later row is a KeyError."""
    ends = {}
    for row in rows:
        limits = [START] + [ends[earlier] for earlier in row["predecessors"].split(";") if earlier]
        if row["not_before"]:
            limits.append(date.fromisoformat(row["not_before"]))
        ends[row["id"]] = max(limits) + timedelta(int(row["days"]))
        if row["kind"] not in ("milestone", "finish milestone"):
            assert row["start"] == str(max(limits)), row
            assert row["finish"] == str(ends[row["id"]] - timedelta(1)), row


tasks = [random_task(number) for number in range(3000)]
rng.shuffle(tasks)

flat = convert()
check_links_give_dates(flat)
dates = check_totals_and_get_dates(flat)
assert dates == check_totals_and_get_dates(convert("--keep-calendars"))

# The dates that a task may state are the ones that the file shows for it.
for task in tasks:
    task["start"], task["finish"] = dates[task["id"]]
assert convert() == flat
