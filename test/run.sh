#!/bin/sh
# Runs the built program, $PROGRAM, on the largest values that it takes. It starts in an empty folder.
set -eu

# Writes a schedule of one weekday task, with these days and this cost.
one_task() {
  cat > in.json <<END
{"start": "0000-01-03",
 "calendars": [{"name": "site", "week": ["mon", "tue", "wed", "thu", "fri"]}],
 "tasks": [{"id": "A", "days": $1, "cost": $2}]}
END
}

# The longest task that fits before the year 10000 is split at each of its weekends.
one_task 2608875 92233720368547758.07
"$PROGRAM" in.json --out out.csv --delay 3652425 > report
grep -qF 'Converted 1 task into 1,043,549 rows' report
grep -qF 'finishes on 9999-12-31' report
tail -n 1 out.csv | grep -qF '9999-12-27,9999-12-31'

# So is the longest task that can be under way, which has one day left.
cat > in.json <<END
{"start": "0000-01-03", "status_date": "9999-12-31",
 "calendars": [{"name": "site", "week": ["mon", "tue", "wed", "thu", "fri"]}],
 "tasks": [{"id": "A", "days": 1, "cost": 92233720368547758.07,
            "actual_start": "0000-01-03", "remaining": 1}]}
END
"$PROGRAM" in.json --out out.csv --delay 3652425 > report
grep -qF 'Converted 1 task into 1,043,550 rows' report
tail -n 2 out.csv | grep -q ',done,.*,9999-12-27,9999-12-30'
tail -n 1 out.csv | grep -q ',task,.*,9999-12-31,9999-12-31'

one_task 6 -92233720368547758.07
"$PROGRAM" in.json --out out.csv > report
grep -qF ',-15372286728091293.01,' out.csv

# A report that can't be printed isn't a success, since nobody was told of the pins.
if [ -e /dev/full ]; then
  code=0
  "$PROGRAM" in.json --out out.csv > /dev/full 2> error || code=$?
  test "$code" = 3
  grep -qF 'the report was lost' error
fi

# Nor is one that's sent to the file that the new schedule then replaces.
code=0
"$PROGRAM" in.json --out both > both 2> error || code=$?
test "$code" = 2
grep -qF 'would overwrite the report' error

one_task 2608876 0
code=0
"$PROGRAM" in.json --out refused.csv 2> error || code=$?
test "$code" = 1
grep -qF 'past the year 9999' error
test ! -e refused.csv
