// The new schedule's rows: their kinds, their calendars and their order.
import server/scenarios { run_command }
import ../main { with_tool }
import ../schedule_files { site }
import ./helpers {
  report_lines, run_as_saved, section, write_held_finish, write_schedule, written_rows,
}

test "only an inserted finish milestone has a kind of its own" with scenarios {
  with_tool(() => {
    write_held_finish()
    expect run_command("s.json --out new.csv").exit_code == 0
    rows = written_rows()
    expect rows[0] == "1,M,milestone,M,0,0.00,every day,,,2027-03-01,2027-03-01"
    expect rows[4] == "5,B: finish,finish milestone,B,0,0.00,every day,3;4,,2027-03-09,2027-03-09"
  })
}

test "the planner is told of the built-in calendar that a finish milestone is on" with scenarios {
  with_tool(() => {
    write_schedule(
      [
        `{"id": "A", "days": 5}`,
        `{"id": "B", "days": 5, "links": [{"from": "A", "kind": "FF"}]}`,
        `{"id": "C", "days": 2, "calendar": "weekend", "links": [{"from": "B"}]}`,
      ],
      calendars: [site, `{"name": "weekend", "week": ["sat", "sun"]}`],
    )
    report = run_as_saved("--keep-calendars", "built_in_calendar")
    expect report.lines()[2]
      == `Give the owner's tool a calendar "every day" with no days off, for 1 row.`
    expect report_lines("")[2] == ""
  })
}

test "a handover milestone at the top doesn't shuffle the tasks that it waits for" with scenarios {
  with_tool(() => {
    write_schedule([
      `{"id": "X", "days": 0, "links": [{"from": "C"}, {"from": "B"}, {"from": "A"}]}`,
      `{"id": "Y", "days": 1, "not_before": "2027-03-05"}`,
      `{"id": "A", "days": 1, "not_before": "2027-03-02", "links": [{"from": "D"}]}`,
      `{"id": "B", "days": 1, "not_before": "2027-03-02"}`,
      `{"id": "C", "days": 1, "not_before": "2027-03-02"}`,
      `{"id": "D", "days": 1, "not_before": "2027-03-02"}`,
    ])
    report = run_as_saved("--keep-calendars", "handover_at_top")
    expect section(report, "Pinned dates") == [
      "Pinned dates: 5",
      "  Row  Task  Name  Not before  Why",
      "  1    B     B     2027-03-02  the original has this limit too",
      "  2    C     C     2027-03-02  the original has this limit too",
      "  3    D     D     2027-03-02  the original has this limit too",
      "  4    A     A     2027-03-02  the original has this limit too",
      "  6    Y     Y     2027-03-05  the original has this limit too",
    ]
    expect written_rows().map(row => Text(row[..3])) == ["1,B", "2,C", "3,D", "4,A", "5,X", "6,Y"]
  })
}

test "a credit is shared to the cent, and a limit on a day off moves to a working day"
    with scenarios {
  with_tool(() => {
    write_schedule([`{"id": "A", "days": 15, "cost": -100, "not_before": "2027-03-06"}`])
    _ = run_as_saved("--delay 1", "shared_credit")
    expect written_rows() == [
      "1,A (1 of 3),task,A,5,-33.34,every day,,2027-03-08,2027-03-08,2027-03-12",
      "2,A: days off,wait,A,2,0.00,every day,1,,2027-03-13,2027-03-14",
      "3,A (2 of 3),task,A,5,-33.33,every day,2,,2027-03-15,2027-03-19",
      "4,A: days off,wait,A,2,0.00,every day,3,,2027-03-20,2027-03-21",
      "5,A (3 of 3),task,A,5,-33.33,every day,4,,2027-03-22,2027-03-26",
    ]
  })
}
