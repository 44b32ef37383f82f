// The links that the report warns of: those that are lost, leads, and those out of sequence.
import server/scenarios
import ../main { with_tool }
import ./helpers { delay_lines, run_as_saved, section, write_schedule, written_rows }

test "a lead is named, though a delay of the size that's tried doesn't show it" with scenarios {
  with_tool(() => {
    write_schedule([
      `{"id": "A", "days": 5}`,
      `{"id": "B", "days": 5, "not_before": "2027-03-08", "links": [{"from": "A", "lag": -3}]}`,
    ])
    expect delay_lines("--keep-calendars --delay 4")[2]
      .starts_with("  A     overrun  +3             0 ")
    report = run_as_saved("--keep-calendars", "hidden_lead")
    expect section(report, "Leads") == [
      "Leads that may not pass on a delay: 1",
      "  Task  Name  Link",
      "  B     B     FS-3 from A",
    ]
    expect report.lines().has(
      "Delays of 3 working days: 4 tried, 0 with different consequences, 0 with a different project finish"
    )
  })
}

test "a lead isn't named if it's lost, or is from a start or a finished task" with scenarios {
  with_tool(() => {
    write_schedule(
      [
        `{"id": "Z", "days": 3, "actual_start": "2027-03-01", "actual_finish": "2027-03-03"}`,
        `{"id": "P", "days": 5, "links": [{"from": "Z", "lag": -1}]}`,
        `{"id": "A", "days": 5, "actual_start": "2027-03-08", "remaining": 2, "links": [{"from": "P"}]}`,
        `{"id": "B", "days": 10, "links": [{"from": "A", "lag": -2}]}`,
        `{"id": "C", "days": 2, "links": [{"from": "B", "kind": "FF", "lag": -1}, {"from": "P", "lag": -9}, {"from": "B", "kind": "SS", "lag": -1}]}`,
      ],
      status_date: "2027-03-10",
    )
    report = run_as_saved("--keep-calendars", "leads_not_named")
    expect section(report, "Links with no finish-to-start form") == [
      "Links with no finish-to-start form: 2",
      "  Task  Name  Link",
      "  C     C     FS-9 from P",
      "  C     C     SS-1 from B",
    ]
    expect section(report, "Leads") == [
      "Leads that may not pass on a delay: 2",
      "  Task  Name  Link",
      "  B     B     FS-2 from A",
      "  C     C     FF-1 from B",
    ]
  })
}

test "links that the work didn't wait for are out of sequence" with scenarios {
  with_tool(() => {
    write_schedule(
      [
        `{"id": "GO", "days": 0, "actual_start": "2027-03-01", "actual_finish": "2027-03-01"}`,
        `{"id": "SLAB", "days": 4, "actual_start": "2027-03-02", "actual_finish": "2027-03-05", "links": [{"from": "GO"}]}`,
        `{"id": "FRAME", "days": 3, "links": [{"from": "SLAB", "lag": 7, "lag_calendar": "every day"}]}`,
        `{"id": "DUCT", "days": 4, "actual_start": "2027-03-08", "remaining": 2, "not_before": "2027-03-22", "links": [{"from": "FRAME"}]}`,
        `{"id": "SIGN", "days": 1, "actual_start": "2027-03-09", "actual_finish": "2027-03-09", "links": [{"from": "DUCT", "kind": "FF"}]}`,
        `{"id": "CHECK", "days": 0, "links": [{"from": "SIGN"}]}`,
      ],
      status_date: "2027-03-10",
    )
    report = run_as_saved("--delay 2 --keep-calendars", "out_of_sequence")
    expect section(report, "Links out of sequence") == [
      "Links out of sequence: 2",
      "  Task  Name  Link",
      "  DUCT  DUCT  FS from FRAME",
      "  SIGN  SIGN  FF from DUCT",
    ]
  })
}

test "a milestone that's reached on its predecessor's last day is in sequence" with scenarios {
  with_tool(() => {
    write_schedule(
      [
        `{"id": "A", "days": 2, "actual_start": "2027-03-02", "actual_finish": "2027-03-03"}`,
        `{"id": "M", "days": 0, "actual_start": "2027-03-03", "actual_finish": "2027-03-03", "links": [{"from": "A"}]}`,
        `{"id": "EARLY", "days": 0, "actual_start": "2027-03-02", "actual_finish": "2027-03-02", "links": [{"from": "A"}, {"from": "M"}]}`,
        `{"id": "GO", "days": 0, "actual_start": "2027-03-01", "actual_finish": "2027-03-01", "links": [{"from": "A", "kind": "SS"}]}`,
        `{"id": "B", "days": 1, "actual_start": "2027-03-03", "actual_finish": "2027-03-03", "links": [{"from": "A"}]}`,
        `{"id": "C", "days": 2, "links": [{"from": "M", "lag": 2}]}`,
      ],
      status_date: "2027-03-04",
    )
    report = run_as_saved("--keep-calendars", "reached_milestones")
    expect section(report, "Links out of sequence") == [
      "Links out of sequence: 4",
      "  Task   Name   Link",
      "  EARLY  EARLY  FS from A",
      "  EARLY  EARLY  FS from M",
      "  GO     GO     SS from A",
      "  B      B      FS from A",
    ]
  })
}

test "a start-to-finish link that reaches back is lost, and a pin stands in for it" with scenarios {
  with_tool(() => {
    write_schedule([
      `{"id": "A", "days": 5, "not_before": "2027-03-08"}`,
      `{"id": "B", "days": 2, "links": [{"from": "A", "kind": "SF"}]}`,
    ])
    report = run_as_saved("--keep-calendars --delay 1", "lost_start_to_finish")
    expect section(report, "Pinned dates") == [
      "Pinned dates: 2",
      "  Row  Task  Name  Not before  Why",
      "  1    A     A     2027-03-08  the original has this limit too",
      "  2    B     B     2027-03-04  SF from A starts it before its predecessor",
    ]
    expect section(report, "Links with no finish-to-start form")
      == ["Links with no finish-to-start form: 1", "  Task  Name  Link", "  B     B     SF from A"]
  })
}

test "a lead into a reached milestone doesn't overlook a weekend" with scenarios {
  with_tool(() => {
    write_schedule(
      [
        `{"id": "A", "days": 6, "actual_start": "2027-03-01", "actual_finish": "2027-03-08"}`,
        `{"id": "M", "days": 0, "actual_start": "2027-03-05", "actual_finish": "2027-03-05", "links": [{"from": "A", "lag": -1}]}`,
        `{"id": "N", "days": 0, "actual_start": "2027-03-08", "actual_finish": "2027-03-08", "links": [{"from": "A", "lag": -1}]}`,
      ],
      status_date: "2027-03-10",
    )
    report = run_as_saved("--keep-calendars --delay 1", "milestone_before_weekend")
    expect section(report, "Links out of sequence")
      == ["Links out of sequence: 1", "  Task  Name  Link", "  M     M     FS-1 from A"]
  })
}

test "a task that finished out of sequence frees those that follow it" with scenarios {
  with_tool(() => {
    write_schedule(
      [
        `{"id": "A", "days": 10}`,
        `{"id": "B", "days": 1, "actual_start": "2027-03-01", "actual_finish": "2027-03-01", "links": [{"from": "A"}]}`,
        `{"id": "C", "days": 2, "links": [{"from": "B"}]}`,
      ],
      status_date: "2027-03-02",
    )
    report = run_as_saved("--keep-calendars --delay 1", "freed_successor")
    expect section(report, "Links out of sequence")
      == ["Links out of sequence: 1", "  Task  Name  Link", "  B     B     FS from A"]
    expect written_rows()[2] == "3,C,task,C,2,0.00,site,2,,2027-03-02,2027-03-03"
  })
}
