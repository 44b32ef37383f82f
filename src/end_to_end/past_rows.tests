// Waiting periods and milestones before the status date.
import server/scenarios
import ../main { with_tool }
import ./helpers { report_lines, run_as_saved, write_curing_slab, write_schedule, written_rows }

test "a start milestone and days off that are in the past are done" with scenarios {
  with_tool(() => {
    write_schedule(
      [
        `{"id": "A", "days": 10, "actual_start": "2027-03-01", "remaining": 3}`,
        `{"id": "B", "days": 2, "links": [{"from": "A", "kind": "SS"}]}`,
      ],
      status_date: "2027-03-14",
    )
    _ = run_as_saved("--delay 1", "past_rows")
    expect written_rows() == [
      "1,A: start,done,A,0,0.00,every day,,2027-03-01,2027-03-01,2027-03-01",
      "2,A (1 of 3),done,A,5,0.00,every day,1,,2027-03-01,2027-03-05",
      "3,A: days off,done wait,A,2,0.00,every day,2,,2027-03-06,2027-03-07",
      "4,A (2 of 3),done,A,5,0.00,every day,3,,2027-03-08,2027-03-12",
      "5,A: days off,done wait,A,1,0.00,every day,4,,2027-03-13,2027-03-13",
      "6,A: days off,wait,A,1,0.00,every day,5,,2027-03-14,2027-03-14",
      "7,A (3 of 3),task,A,3,0.00,every day,6,,2027-03-15,2027-03-17",
      "8,B,task,B,2,0.00,every day,1,2027-03-15,2027-03-15,2027-03-16",
    ]
  })
}

test "a waiting period is split at the status date" with scenarios {
  with_tool(() => {
    write_curing_slab("2027-03-10")
    _ = run_as_saved("--keep-calendars", "split_wait")
    expect written_rows()[1..] == [
      "2,B: wait after SLAB,done wait,B,4,0.00,site,1,,2027-03-04,2027-03-09",
      "3,B: wait after SLAB,wait,B,6,0.00,site,2,,2027-03-10,2027-03-17",
      "4,B,task,B,3,0.00,site,3,,2027-03-18,2027-03-22",
    ]
  })
}

test "a status date on a day off splits a waiting period just once" with scenarios {
  with_tool(() => {
    write_curing_slab("2027-03-07")
    _ = report_lines("--keep-calendars")
    expect written_rows()[1..3] == [
      "2,B: wait after SLAB,done wait,B,2,0.00,site,1,,2027-03-04,2027-03-05",
      "3,B: wait after SLAB,wait,B,8,0.00,site,2,,2027-03-08,2027-03-17",
    ]

    _ = report_lines("")
    expect written_rows()[1..3] == [
      "2,B: wait after SLAB,done wait,B,3,0.00,every day,1,,2027-03-04,2027-03-06",
      "3,B: wait after SLAB,wait,B,11,0.00,every day,2,,2027-03-07,2027-03-17",
    ]
  })
}
