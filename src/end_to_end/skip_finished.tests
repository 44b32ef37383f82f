// Handing over just the work that's left.
import server/scenarios { read_file, run_command }
import ../main { with_tool }
import ./helpers {
  exit_with, report_lines, run_as_saved, section, write_curing_slab, write_schedule, written_rows,
}

test "finished tasks can be left out, and the other rows are numbered from 1" with scenarios {
  with_tool(() => {
    write_schedule(
      [
        `{"id": "A", "days": 3, "cost": 900, "actual_start": "2027-03-01", "actual_finish": "2027-03-04"}`,
        `{"id": "B", "days": 5, "cost": 700, "actual_start": "2027-03-05", "remaining": 4, "links": [{"from": "A"}]}`,
        `{"id": "C", "days": 2, "links": [{"from": "B"}]}`,
        `{"id": "D", "days": 2, "links": [{"from": "A"}]}`,
      ],
      status_date: "2027-03-10",
    )
    report = run_as_saved("--skip-finished --keep-calendars", "left_out_with_calendars")
    expect section(report, "Converted") == [
      "Converted 3 tasks into 4 rows, with finish-to-start links alone.",
      "Every task keeps its dates, working days and cost. The project finishes on 2027-03-17.",
      "Progress by 2027-03-10: 1 finished and left out, 1 under way, 2 not started.",
    ]
    expect written_rows() == [
      "1,B (1 of 2),done,B,3,300.00,site,,2027-03-05,2027-03-05,2027-03-09",
      "2,B (2 of 2),task,B,4,400.00,site,1,,2027-03-10,2027-03-15",
      "3,C,task,C,2,0.00,site,2,,2027-03-16,2027-03-17",
      "4,D,task,D,2,0.00,site,,2027-03-10,2027-03-10,2027-03-11",
    ]

    flat = run_as_saved("--skip-finished", "left_out_without_calendars")
    expect flat.lines()[0] == "Converted 3 tasks into 8 rows, with finish-to-start links alone."
  })
}

test "if every task is left out, the file has only its header" with scenarios {
  with_tool(() => {
    write_schedule(
      [
        `{"id": "A", "days": 2, "actual_start": "2027-03-01", "actual_finish": "2027-03-02"}`,
        `{"id": "B", "days": 3, "actual_start": "2027-03-03", "actual_finish": "2027-03-08", "links": [{"from": "A"}]}`,
      ],
      status_date: "2027-03-10",
    )
    report = run_as_saved("--skip-finished", "all_left_out")
    expect section(report, "Converted") == [
      "Converted 0 tasks into 0 rows, with finish-to-start links alone.",
      "Every task keeps its dates, working days and cost. The project finishes on 2027-03-08.",
      "Progress by 2027-03-10: 2 finished and left out, 0 under way, 0 not started.",
    ]
    expect written_rows() == []
  })
}

test "with nothing finished, skipping changes only the line on progress" with scenarios {
  with_tool(() => {
    write_schedule([
      `{"id": "A", "days": 2}`,
      `{"id": "B", "days": 3, "links": [{"from": "A", "kind": "FS", "lag": 1}]}`,
    ])
    report = run_as_saved("--skip-finished --keep-calendars", "nothing_finished")
    expect section(report, "Converted") == [
      "Converted 2 tasks into 3 rows, with finish-to-start links alone.",
      "Every task keeps its dates, working days and cost. The project finishes on 2027-03-08.",
    ]
    skipped = read_file("new.csv")
    expect report_lines("--skip-finished --keep-calendars") == report_lines("--keep-calendars")
    expect read_file("new.csv") == skipped

    write_schedule([`{"id": "A", "days": 2}`], status_date: "2027-03-10")
    expect report_lines("--skip-finished")[2]
      == "Progress by 2027-03-10: 0 finished and left out, 0 under way, 1 not started."
  })
}

test "the links from a task that's left out go too, and aren't lost" with scenarios {
  with_tool(() => {
    write_schedule(
      [
        `{"id": "A", "days": 2, "actual_start": "2027-03-01", "actual_finish": "2027-03-02"}`,
        `{"id": "E", "days": 3, "links": [{"from": "A", "kind": "FS", "lag": 2}]}`,
        `{"id": "F", "days": 2, "links": [{"from": "A", "kind": "FF", "lag": 1}]}`,
        `{"id": "G", "days": 1, "links": [{"from": "A", "kind": "SS", "lag": 1}, {"from": "E"}]}`,
        `{"id": "H", "days": 1, "links": [{"from": "A", "kind": "SS", "lag": -3}]}`,
      ],
      status_date: "2027-03-10",
    )
    report = run_as_saved("--skip-finished --keep-calendars", "links_left_out")
    expect report.lines()[0] == "Converted 4 tasks into 4 rows, with finish-to-start links alone."
    expect report.lines().has("Links with no finish-to-start form: 0")
    whole_job = run_as_saved("--keep-calendars", "links_left_in")
    expect whole_job.lines()[0]
      == "Converted 5 tasks into 9 rows, with finish-to-start links alone."
    expect section(whole_job, "Links with no finish-to-start form") == [
      "Links with no finish-to-start form: 1",
      "  Task  Name  Link",
      "  H     H     SS-3 from A",
    ]
  })
}

test "a slab that's left out still has time to cure" with scenarios {
  with_tool(() => {
    write_schedule(
      [
        `{"id": "SLAB", "days": 4, "actual_start": "2027-03-02", "actual_finish": "2027-03-05"}`,
        `{"id": "FRAME", "days": 3, "links": [{"from": "SLAB", "lag": 10, "lag_calendar": "every day"}]}`,
      ],
      status_date: "2027-03-10",
    )
    expect report_lines("--skip-finished")[4..9] == [
      "Pinned dates: 1",
      "  Row  Task   Name   Not before  Why",
      "  1    FRAME  FRAME  2027-03-16  FS+10 from SLAB holds it, and that task is left out",
      "",
      "Links with no finish-to-start form: 0",
    ]
    expect written_rows()
      == ["1,FRAME,task,FRAME,3,0.00,every day,,2027-03-16,2027-03-16,2027-03-18"]
  })
}

test "a pin replaces both parts of the waiting period after a task that's left out" with scenarios {
  with_tool(() => {
    write_curing_slab("2027-03-10")
    report = run_as_saved("--keep-calendars --skip-finished", "wait_left_out")
    expect section(report, "Pinned dates") == [
      "Pinned dates: 1",
      "  Row  Task  Name  Not before  Why",
      "  1    B     B     2027-03-18  FS+10 from SLAB holds it, and that task is left out",
    ]
    expect written_rows() == ["1,B,task,B,3,0.00,site,,2027-03-18,2027-03-18,2027-03-22"]
  })
}

test "a task that's left out is still out of sequence, and can be explained" with scenarios {
  with_tool(() => {
    write_schedule(
      [
        `{"id": "M", "days": 0, "actual_start": "2027-03-01", "actual_finish": "2027-03-01"}`,
        `{"id": "A", "days": 8, "actual_start": "2027-03-01", "remaining": 3, "links": [{"from": "M"}]}`,
        `{"id": "B", "days": 3, "actual_start": "2027-03-03", "actual_finish": "2027-03-05", "links": [{"from": "A"}]}`,
        `{"id": "C", "days": 2, "links": [{"from": "A", "kind": "FS", "lag": -1}, {"from": "B"}]}`,
      ],
      status_date: "2027-03-10",
    )
    report = run_as_saved(
      "--skip-finished --keep-calendars --explain B --explain A",
      "left_out_and_out_of_sequence",
    )
    expect section(report, "Links out of sequence")
      == ["Links out of sequence: 1", "  Task  Name  Link", "  B     B     FS from A"]
    expect report.lines().has("B is finished.")
  })
}

test "a task that's left out still has its dates and its progress checked" with scenarios {
  with_tool(() => {
    write_schedule(
      [
        `{"id": "A", "days": 3, "finish": "2027-03-03", "actual_start": "2027-03-01", "actual_finish": "2027-03-04"}`,
        `{"id": "B", "days": 2, "links": [{"from": "A"}]}`,
      ],
      status_date: "2027-03-10",
    )
    expect run_command("s.json --out new.csv --skip-finished")
      == exit_with(1, "A finishes on 2027-03-04, not 2027-03-03")

    write_schedule(
      [`{"id": "A", "days": 3, "actual_start": "2027-03-08", "actual_finish": "2027-03-10"}`],
      status_date: "2027-03-10",
    )
    expect run_command("s.json --out new.csv --skip-finished")
      == exit_with(1, "task A: an actual date isn't before the status date")
    expect read_file("new.csv") is none
  })
}
