// A job that's under way.
import server/scenarios { read_file, run_command }
import ../main { with_tool }
import ./helpers { exit_with, run_as_saved, section, write_schedule, written_rows }

test "a task that only the status date holds is pinned on its first day" with scenarios {
  with_tool(() => {
    write_schedule(
      [
        `{"id": "A", "days": 2, "not_before": "2027-03-02"}`,
        `{"id": "B", "days": 1, "links": [{"from": "A"}]}`,
      ],
      status_date: "2027-03-06",
    )
    report = run_as_saved("--delay 1", "status_date_pin")
    expect section(report, "Pinned dates") == [
      "Pinned dates: 1",
      "  Row  Task  Name  Not before  Why",
      "  1    A     A     2027-03-08  the status date holds it",
    ]
  })
}

test "done work is pinned where it started, and gets no delays" with scenarios {
  with_tool(() => {
    write_schedule(
      [
        `{"id": "A", "days": 3, "actual_start": "2027-03-01", "actual_finish": "2027-03-04", "cost": 900}`,
        `{"id": "B", "days": 5, "actual_start": "2027-03-05", "remaining": 4, "cost": 700, "start": "2027-03-05", "finish": "2027-03-15", "links": [{"from": "A"}]}`,
        `{"id": "C", "days": 2, "links": [{"from": "B"}]}`,
        `{"id": "D", "days": 2, "links": [{"from": "A"}]}`,
      ],
      status_date: "2027-03-10",
    )
    report = run_as_saved("--delay 2 --keep-calendars", "done_work_with_calendars")
    expect section(report, "Pinned dates") == [
      "Pinned dates: 3",
      "  Row  Task  Name  Not before  Why",
      "  1    A     A     2027-03-01  it started on this day",
      "  2    B     B     2027-03-05  it started on this day",
      "  5    D     D     2027-03-10  the status date holds it",
    ]
    expect report.lines().has(
      "Delays of 2 working days: 5 tried, 0 with different consequences, 0 with a different project finish"
    )
    expect written_rows() == [
      "1,A,done,A,4,900.00,site,,2027-03-01,2027-03-01,2027-03-04",
      "2,B (1 of 2),done,B,3,300.00,site,,2027-03-05,2027-03-05,2027-03-09",
      "3,B (2 of 2),task,B,4,400.00,site,1;2,,2027-03-10,2027-03-15",
      "4,C,task,C,2,0.00,site,3,,2027-03-16,2027-03-17",
      "5,D,task,D,2,0.00,site,1,2027-03-10,2027-03-10,2027-03-11",
    ]

    flat = run_as_saved("--delay 2 --explain A", "done_work_without_calendars")
    expect flat.lines().has("A is finished.")
  })
}

test "a task under way only overruns, and is compared from the day that it resumes" with scenarios {
  with_tool(() => {
    write_schedule(
      [
        `{"id": "A", "days": 8, "actual_start": "2027-03-01", "remaining": 4}`,
        `{"id": "B", "days": 6, "actual_start": "2027-03-03", "remaining": 3, "links": [{"from": "A", "kind": "SS", "lag": 2}, {"from": "A", "kind": "FF", "lag": 1}]}`,
      ],
      status_date: "2027-03-08",
    )
    report = run_as_saved("--delay 2 --keep-calendars --explain A", "under_way")
    expect section(report, "Delays of") == [
      "Delays of 2 working days: 2 tried, 1 with different consequences, 0 with a different project finish",
      "  Task  Delay    Original slip  New slip  Tasks off  Furthest off",
      "  A     overrun  +4             +4        1          B resumes 2 days earlier",
      "  A slip is how many calendar days later the project finishes.",
    ]
    expect section(report, "A, overrun") == [
      "A, overrun of 2 working days: 1 task off",
      "  Task  Name  In the original           In the new schedule",
      "  B     B     2027-03-12 to 2027-03-16  2027-03-10 to 2027-03-16",
    ]
  })
}

test "progress that can't be true is refused, and its task is named" with scenarios {
  with_tool(() => {
    write_schedule(
      [`{"id": "PIPE", "days": 3, "actual_start": "2027-03-08", "actual_finish": "2027-03-10"}`],
      status_date: "2027-03-10",
    )
    expect run_command("s.json --out new.csv")
      == exit_with(1, "task PIPE: an actual date isn't before the status date")

    write_schedule(
      [`{"id": "PIPE", "days": 3, "actual_start": "2027-03-06", "remaining": 2}`],
      status_date: "2027-03-10",
    )
    expect run_command("s.json --out new.csv")
      == exit_with(1, "task PIPE: an actual date is on its crew's day off")
    expect read_file("new.csv") is none
  })
}

test "a task that resumes before its predecessor starts has a second pin" with scenarios {
  with_tool(() => {
    write_schedule(
      [
        `{"id": "A", "days": 1, "not_before": "2027-03-05"}`,
        `{"id": "B", "days": 3, "actual_start": "2027-03-01", "remaining": 2, "links": [{"from": "A", "kind": "SS", "lag": -1}]}`,
      ],
      status_date: "2027-03-02",
    )
    report = run_as_saved("--keep-calendars --delay 1", "second_pin")
    expect section(report, "Pinned dates") == [
      "Pinned dates: 3",
      "  Row  Task  Name  Not before  Why",
      "  1    A     A     2027-03-05  the original has this limit too",
      "  2    B     B     2027-03-01  it started on this day",
      "  3    B     B     2027-03-04  SS-1 from A starts it before its predecessor",
    ]
  })
}
