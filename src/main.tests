// These tests run the real main on a simulated machine.
import server/scenarios { CommandResult, check_all_or_nothing, read_file, run_command, write_file }
import ./schedule_files { schedule_json, site }

const ward = """
  \{
    "start": "2027-03-01",
    "calendars": [\{"name": "site", "week": ["mon", "tue", "wed", "thu", "fri"]}],
    "tasks": [
      \{"id": "A", "name": "Walls, east", "days": 6, "cost": 600},
      \{"id": "B", "name": "Wiring", "days": 4, "links": [\{"from": "A", "lag": -2}]}
    ]
  }
  """

fn with_tool(scene: fn()) {
  scenarios.run(main, autostart: false, files: [("ward.json", ward)], scene)
}

fn exit_with(exit_code: Int, message: Str) -> CommandResult {
  CommandResult { exit_code, stderr: "simplelinks: {message}\n" }
}

fn write_schedule(
  tasks: [Str],
  start: Str = "2027-03-01",
  calendars: [Str] = [site],
  status_date: Str? = none,
) {
  write_file("s.json", schedule_json(tasks, start, calendars, status_date))
}

// B gets a finish milestone, which waits for a lag after M.
fn write_held_finish() {
  write_schedule([
    `{"id": "M", "days": 0}`,
    `{"id": "B", "days": 2, "not_before": "2027-03-08", "links": [{"from": "M", "kind": "FF", "lag": 6}]}`,
  ])
}

test "the new schedule is written, with or without calendars" with scenarios {
  with_tool(() => {
    expect run_command("ward.json --out new.csv --keep-calendars").exit_code == 0
    expect written_rows() == [
      `1,"Walls, east (1 of 2)",task,A,4,400.00,site,,,2027-03-01,2027-03-04`,
      `2,"Walls, east (2 of 2)",task,A,2,200.00,site,1,,2027-03-05,2027-03-08`,
      "3,Wiring,task,B,4,0.00,site,1,,2027-03-05,2027-03-10",
    ]

    expect run_command("ward.json --out new.csv").exit_code == 0
    expect read_file("new.csv") is some(text) and text.contains("Wiring: days off")
  })
}

test "only an inserted finish milestone has a kind of its own" with scenarios {
  with_tool(() => {
    write_held_finish()
    expect run_command("s.json --out new.csv").exit_code == 0
    rows = written_rows()
    expect rows[0] == "1,M,milestone,M,0,0.00,every day,,,2027-03-01,2027-03-01"
    expect rows[4] == "5,B: finish,finish milestone,B,0,0.00,every day,3;4,,2027-03-09,2027-03-09"
  })
}

test "the report is printed, for delays of the size that's asked for" with scenarios {
  with_tool(() => {
    expect run_command("ward.json -o new.csv").stdout.contains("Delays of 3 working days")
    expect run_command("ward.json -o new.csv --keep-calendars --delay 2").stdout
      .contains("A     overrun  +2             0         1          B starts 4 days earlier")
    expect run_command("ward.json -o new.csv --delay 0").exit_code == 2
  })
}

test "the default delay isn't a whole week, which would hide fixed weekends" with scenarios {
  with_tool(() => {
    expect run_command("ward.json -o new.csv").stdout.contains("late start")
    expect not run_command("ward.json -o new.csv --delay 5").stdout.contains("late start")
  })
}

test "one task's delays can be shown in full" with scenarios {
  with_tool(() => {
    result = run_command("ward.json -o new.csv --keep-calendars --delay 2 --explain A")
    expect result.stdout.lines().last_items(5) == [
      "A, late start of 2 working days: 0 tasks off",
      "",
      "A, overrun of 2 working days: 1 task off",
      "  Task  Name    In the original           In the new schedule",
      "  B     Wiring  2027-03-09 to 2027-03-12  2027-03-05 to 2027-03-10",
    ]
    both = run_command("ward.json -o new.csv --keep-calendars --explain B --explain A").stdout
    expect both.lines().filter(line => line.ends_with(" off") and line.contains(":")) == [
      "B, late start of 3 working days: 0 tasks off",
      "B, overrun of 3 working days: 0 tasks off",
      "A, late start of 3 working days: 0 tasks off",
      "A, overrun of 3 working days: 1 task off",
    ]
    expect run_command("ward.json -o new.csv --explain Z")
      == exit_with(2, `--explain: there is no task "Z"`)
  })
}

fn report_lines(options: Str) -> List<Text> {
  result = run_command("s.json --out new.csv {options}")
  expect result.exit_code == 0
  result.stdout.lines().map(line => Text(line))
}

const saved_reports = embed "end_to_end/reports/"

// Converts s.json, and returns the report, all of which has to match end_to_end/reports/NAME.txt.
// That leaves a test free to show just the lines that it's about.
fn run_as_saved(options: Str, name: Str) -> Text {
  (_, saved) = saved_reports.first_where(file => file.0 == "{name}.txt") else panic("no such file")
  result = run_command("s.json --out new.csv {options}")
  expect result.exit_code == 0
  expect result.stdout == saved.utf8_lossy()
  result.stdout
}

// The lines of the report's paragraph that begins with these words.
fn section(report: Str, heading: Str) -> List<Text> {
  found = report.split_text("\n\n").first_where(text => text.starts_with(heading))
  (found else panic("no such section")).lines().map(line => Text(line))
}

// The report on s.json, from the heading of its delays on.
fn delay_lines(options: Str) -> List<Text> {
  lines = report_lines(options)
  heading = lines.find_where(line => line.starts_with("Delays of")) else panic("no such section")
  copy lines[heading..]
}

test "a delay that keeps a task's dates but has it work on a Saturday is listed" with scenarios {
  with_tool(() => {
    write_schedule([`{"id": "A", "days": 5}`], start: "2027-03-03")
    expect delay_lines("--delay 1 --explain A") == [
      "Delays of 1 working day: 2 tried, 1 with different consequences, 0 with a different project finish",
      "  Task  Delay       Original slip  New slip  Tasks off  Furthest off",
      "  A     late start  +1             +1        1          A works on 2027-03-06, a day off",
      "  A slip is how many calendar days later the project finishes.",
      "",
      "A, late start of 1 working day: 1 task off",
      "  Task  Name  In the original           In the new schedule",
      "  A     A     2027-03-04 to 2027-03-10  2027-03-04 to 2027-03-10, works on 2027-03-06",
      "",
      "A, overrun of 1 working day: 0 tasks off",
    ]
  })
}

test "work on a day off is listed though a finish milestone keeps the task's finish"
    with scenarios {
  with_tool(() => {
    write_held_finish()
    expect delay_lines("--delay 5 --explain M") == [
      "Delays of 5 working days: 3 tried, 1 with different consequences, 0 with a different project finish",
      "  Task  Delay       Original slip  New slip  Tasks off  Furthest off",
      "  M     late start  +6             +6        1          B works on 2027-03-13, a day off",
      "  A slip is how many calendar days later the project finishes.",
      "",
      "M, late start of 5 working days: 1 task off",
      "  Task  Name  In the original           In the new schedule",
      "  B     B     2027-03-12 to 2027-03-15  2027-03-12 to 2027-03-15, works on 2027-03-13",
    ]
  })
}

test "work on a day off is counted, but a task whose dates differ is the furthest off"
    with scenarios {
  with_tool(() => {
    write_schedule([
      `{"id": "A", "days": 1}`,
      `{"id": "B", "days": 5, "links": [{"from": "A"}]}`,
      `{"id": "C", "days": 3, "links": [{"from": "B"}]}`,
    ])
    expect delay_lines("--delay 2 --explain A") == [
      "Delays of 2 working days: 6 tried, 5 with different consequences, 5 with a different project finish",
      "  Task  Delay       Original slip  New slip  Tasks off  Furthest off",
      "  A     late start  +4             +2        2          C finishes 2 days earlier",
      "  A     overrun     +4             +2        2          C finishes 2 days earlier",
      "  B     late start  +4             +2        2          C finishes 2 days earlier",
      "  B     overrun     +4             +2        1          C finishes 2 days earlier",
      "  C     late start  +4             +2        1          C finishes 2 days earlier",
      "  A slip is how many calendar days later the project finishes.",
      "",
      "A, late start of 2 working days: 2 tasks off",
      "  Task  Name  In the original           In the new schedule",
      "  B     B     2027-03-04 to 2027-03-10  2027-03-04 to 2027-03-10, works on 2027-03-06",
      "  C     C     2027-03-11 to 2027-03-15  2027-03-11 to 2027-03-13",
      "",
      "A, overrun of 2 working days: 2 tasks off",
      "  Task  Name  In the original           In the new schedule",
      "  B     B     2027-03-04 to 2027-03-10  2027-03-04 to 2027-03-10, works on 2027-03-06",
      "  C     C     2027-03-11 to 2027-03-15  2027-03-11 to 2027-03-13",
    ]
  })
}

test "the earliest day off is named, even a holiday, and on a tie the first task" with scenarios {
  with_tool(() => {
    gas = `{"name": "gas", "week": ["mon", "tue", "wed", "thu", "fri"], "holidays": ["2027-03-03"]}`
    write_schedule(
      [
        `{"id": "M", "days": 0}`,
        `{"id": "A", "days": 6, "links": [{"from": "M"}]}`,
        `{"id": "B", "days": 3, "calendar": "gas", "links": [{"from": "M"}]}`,
        `{"id": "C", "days": 3, "calendar": "gas", "links": [{"from": "M"}]}`,
      ],
      calendars: [site, gas],
    )
    expect delay_lines("--delay 1") == [
      "Delays of 1 working day: 7 tried, 4 with different consequences, 0 with a different project finish",
      "  Task  Delay       Original slip  New slip  Tasks off  Furthest off",
      "  M     late start  +1             +1        3          B works on 2027-03-03, a day off",
      "  A     late start  +1             +1        1          A works on 2027-03-06, a day off",
      "  B     late start  0              0         1          B works on 2027-03-03, a day off",
      "  C     late start  0              0         1          C works on 2027-03-03, a day off",
      "  A slip is how many calendar days later the project finishes.",
    ]
  })
}

test "a day off that a delay takes past the year 9999 doesn't stop the conversion" with scenarios {
  with_tool(() => {
    write_schedule([`{"id": "A", "days": 5}`], start: "9999-12-22")
    expect delay_lines("--delay 6")[2].ends_with("A works on 10000-01-01, a day off")
  })
}

test "stated dates that match change neither output" with scenarios {
  with_tool(() => {
    command = "s.json --out new.csv --delay 1 --keep-calendars"
    write_schedule(
      [`{"id": "A", "days": 8}`, `{"id": "M", "days": 0, "links": [{"from": "A"}]}`],
      start: "2027-03-03",
    )
    unstated = (run_command(command), read_file("new.csv"))

    write_file("new.csv", "")
    write_schedule(
      [
        `{"id": "A", "days": 8, "start": "2027-03-03", "finish": "2027-03-12"}`,
        `{"id": "M", "days": 0, "finish": "2027-03-15", "links": [{"from": "A"}]}`,
      ],
      start: "2027-03-03",
    )
    result = run_command(command)
    expect (result, read_file("new.csv")) == unstated
    expect result.exit_code == 0 and result.stdout.contains("finishes on 2027-03-15")
    expect result.stdout.contains("3 tried, 0 with different consequences")
  })
}

test "a stated date that doesn't match is refused, and a cause is named before its effects"
    with scenarios {
  with_tool(() => {
    write_schedule([
      `{"id": "C", "days": 1, "start": "2027-03-10", "links": [{"from": "B"}]}`,
      `{"id": "A", "days": 5, "finish": "2027-03-05"}`,
      `{"id": "B", "days": 2, "start": "2027-03-08", "finish": "2027-03-09", "links": [{"from": "A", "lag": 2}]}`,
    ])
    expect run_command("s.json --out new.csv")
      == exit_with(1, "B starts on 2027-03-10, not 2027-03-08")

    write_schedule([`{"id": "A", "days": 5, "start": "2027-03-01", "finish": "2027-03-06"}`])
    expect run_command("s.json --out new.csv")
      == exit_with(1, "A finishes on 2027-03-05, not 2027-03-06")
    expect read_file("new.csv") is none
  })
}

test "a task that only the status date holds is pinned on its first day" with scenarios {
  with_tool(() => {
    write_schedule(
      [
        `{"id": "A", "days": 2, "not_before": "2027-03-02"}`,
        `{"id": "B", "days": 1, "links": [{"from": "A"}]}`,
      ],
      status_date: "2027-03-06",
    )
    report = run_as_saved("--delay 1", "status_date_pin")
    expect section(report, "Pinned dates") == [
      "Pinned dates: 1",
      "  Row  Task  Name  Not before  Why",
      "  1    A     A     2027-03-08  the status date holds it",
    ]
  })
}

test "done work is pinned where it started, and gets no delays" with scenarios {
  with_tool(() => {
    write_schedule(
      [
        `{"id": "A", "days": 3, "actual_start": "2027-03-01", "actual_finish": "2027-03-04", "cost": 900}`,
        `{"id": "B", "days": 5, "actual_start": "2027-03-05", "remaining": 4, "cost": 700, "start": "2027-03-05", "finish": "2027-03-15", "links": [{"from": "A"}]}`,
        `{"id": "C", "days": 2, "links": [{"from": "B"}]}`,
        `{"id": "D", "days": 2, "links": [{"from": "A"}]}`,
      ],
      status_date: "2027-03-10",
    )
    report = run_as_saved("--delay 2 --keep-calendars", "done_work_with_calendars")
    expect section(report, "Pinned dates") == [
      "Pinned dates: 3",
      "  Row  Task  Name  Not before  Why",
      "  1    A     A     2027-03-01  it started on this day",
      "  2    B     B     2027-03-05  it started on this day",
      "  5    D     D     2027-03-10  the status date holds it",
    ]
    expect report.lines().has(
      "Delays of 2 working days: 5 tried, 0 with different consequences, 0 with a different project finish"
    )
    expect written_rows() == [
      "1,A,done,A,4,900.00,site,,2027-03-01,2027-03-01,2027-03-04",
      "2,B (1 of 2),done,B,3,300.00,site,,2027-03-05,2027-03-05,2027-03-09",
      "3,B (2 of 2),task,B,4,400.00,site,1;2,,2027-03-10,2027-03-15",
      "4,C,task,C,2,0.00,site,3,,2027-03-16,2027-03-17",
      "5,D,task,D,2,0.00,site,1,2027-03-10,2027-03-10,2027-03-11",
    ]

    flat = run_as_saved("--delay 2 --explain A", "done_work_without_calendars")
    expect flat.lines().has("A is finished.")
  })
}

test "links that the work didn't wait for are out of sequence" with scenarios {
  with_tool(() => {
    write_schedule(
      [
        `{"id": "GO", "days": 0, "actual_start": "2027-03-01", "actual_finish": "2027-03-01"}`,
        `{"id": "SLAB", "days": 4, "actual_start": "2027-03-02", "actual_finish": "2027-03-05", "links": [{"from": "GO"}]}`,
        `{"id": "FRAME", "days": 3, "links": [{"from": "SLAB", "lag": 7, "lag_calendar": "every day"}]}`,
        `{"id": "DUCT", "days": 4, "actual_start": "2027-03-08", "remaining": 2, "not_before": "2027-03-22", "links": [{"from": "FRAME"}]}`,
        `{"id": "SIGN", "days": 1, "actual_start": "2027-03-09", "actual_finish": "2027-03-09", "links": [{"from": "DUCT", "kind": "FF"}]}`,
        `{"id": "CHECK", "days": 0, "links": [{"from": "SIGN"}]}`,
      ],
      status_date: "2027-03-10",
    )
    report = run_as_saved("--delay 2 --keep-calendars", "out_of_sequence")
    expect section(report, "Links out of sequence") == [
      "Links out of sequence: 2",
      "  Task  Name  Link",
      "  DUCT  DUCT  FS from FRAME",
      "  SIGN  SIGN  FF from DUCT",
    ]
  })
}

test "a task under way only overruns, and is compared from the day that it resumes" with scenarios {
  with_tool(() => {
    write_schedule(
      [
        `{"id": "A", "days": 8, "actual_start": "2027-03-01", "remaining": 4}`,
        `{"id": "B", "days": 6, "actual_start": "2027-03-03", "remaining": 3, "links": [{"from": "A", "kind": "SS", "lag": 2}, {"from": "A", "kind": "FF", "lag": 1}]}`,
      ],
      status_date: "2027-03-08",
    )
    report = run_as_saved("--delay 2 --keep-calendars --explain A", "under_way")
    expect section(report, "Delays of") == [
      "Delays of 2 working days: 2 tried, 1 with different consequences, 0 with a different project finish",
      "  Task  Delay    Original slip  New slip  Tasks off  Furthest off",
      "  A     overrun  +4             +4        1          B resumes 2 days earlier",
      "  A slip is how many calendar days later the project finishes.",
    ]
    expect section(report, "A, overrun") == [
      "A, overrun of 2 working days: 1 task off",
      "  Task  Name  In the original           In the new schedule",
      "  B     B     2027-03-12 to 2027-03-16  2027-03-10 to 2027-03-16",
    ]
  })
}

test "stated dates are checked against the dates with progress" with scenarios {
  with_tool(() => {
    write_schedule(
      [
        `{"id": "A", "days": 5}`,
        `{"id": "B", "days": 6, "actual_start": "2027-03-08", "remaining": 3, "start": "2027-03-08", "finish": "2027-03-19", "links": [{"from": "A"}]}`,
        `{"id": "C", "days": 2, "start": "2027-03-23", "links": [{"from": "B", "kind": "SS", "lag": 4}]}`,
      ],
      status_date: "2027-03-10",
    )
    expect run_command("s.json --out new.csv")
      == exit_with(1, "C starts on 2027-03-12, not 2027-03-23")
  })
}

test "progress that can't be true is refused, and its task is named" with scenarios {
  with_tool(() => {
    write_schedule(
      [`{"id": "PIPE", "days": 3, "actual_start": "2027-03-08", "actual_finish": "2027-03-10"}`],
      status_date: "2027-03-10",
    )
    expect run_command("s.json --out new.csv")
      == exit_with(1, "task PIPE: an actual date isn't before the status date")

    write_schedule(
      [`{"id": "PIPE", "days": 3, "actual_start": "2027-03-06", "remaining": 2}`],
      status_date: "2027-03-10",
    )
    expect run_command("s.json --out new.csv")
      == exit_with(1, "task PIPE: an actual date is on its crew's day off")
    expect read_file("new.csv") is none
  })
}

test "finished tasks can be left out, and the other rows are numbered from 1" with scenarios {
  with_tool(() => {
    write_schedule(
      [
        `{"id": "A", "days": 3, "cost": 900, "actual_start": "2027-03-01", "actual_finish": "2027-03-04"}`,
        `{"id": "B", "days": 5, "cost": 700, "actual_start": "2027-03-05", "remaining": 4, "links": [{"from": "A"}]}`,
        `{"id": "C", "days": 2, "links": [{"from": "B"}]}`,
        `{"id": "D", "days": 2, "links": [{"from": "A"}]}`,
      ],
      status_date: "2027-03-10",
    )
    report = run_as_saved("--skip-finished --keep-calendars", "left_out_with_calendars")
    expect section(report, "Converted") == [
      "Converted 3 tasks into 4 rows, with finish-to-start links alone.",
      "Every task keeps its dates, working days and cost. The project finishes on 2027-03-17.",
      "Progress by 2027-03-10: 1 finished and left out, 1 under way, 2 not started.",
    ]
    expect written_rows() == [
      "1,B (1 of 2),done,B,3,300.00,site,,2027-03-05,2027-03-05,2027-03-09",
      "2,B (2 of 2),task,B,4,400.00,site,1,,2027-03-10,2027-03-15",
      "3,C,task,C,2,0.00,site,2,,2027-03-16,2027-03-17",
      "4,D,task,D,2,0.00,site,,2027-03-10,2027-03-10,2027-03-11",
    ]

    flat = run_as_saved("--skip-finished", "left_out_without_calendars")
    expect flat.lines()[0] == "Converted 3 tasks into 8 rows, with finish-to-start links alone."
  })
}

test "the links from a task that's left out go too, and aren't lost" with scenarios {
  with_tool(() => {
    write_schedule(
      [
        `{"id": "A", "days": 2, "actual_start": "2027-03-01", "actual_finish": "2027-03-02"}`,
        `{"id": "E", "days": 3, "links": [{"from": "A", "kind": "FS", "lag": 2}]}`,
        `{"id": "F", "days": 2, "links": [{"from": "A", "kind": "FF", "lag": 1}]}`,
        `{"id": "G", "days": 1, "links": [{"from": "A", "kind": "SS", "lag": 1}, {"from": "E"}]}`,
        `{"id": "H", "days": 1, "links": [{"from": "A", "kind": "SS", "lag": -3}]}`,
      ],
      status_date: "2027-03-10",
    )
    report = run_as_saved("--skip-finished --keep-calendars", "links_left_out")
    expect report.lines()[0] == "Converted 4 tasks into 4 rows, with finish-to-start links alone."
    expect report.lines().has("Links with no finish-to-start form: 0")
    whole_job = run_as_saved("--keep-calendars", "links_left_in")
    expect whole_job.lines()[0]
      == "Converted 5 tasks into 9 rows, with finish-to-start links alone."
    expect section(whole_job, "Links with no finish-to-start form") == [
      "Links with no finish-to-start form: 1",
      "  Task  Name  Link",
      "  H     H     SS-3 from A",
    ]
  })
}

test "a task that's left out is still out of sequence, and can be explained" with scenarios {
  with_tool(() => {
    write_schedule(
      [
        `{"id": "M", "days": 0, "actual_start": "2027-03-01", "actual_finish": "2027-03-01"}`,
        `{"id": "A", "days": 8, "actual_start": "2027-03-01", "remaining": 3, "links": [{"from": "M"}]}`,
        `{"id": "B", "days": 3, "actual_start": "2027-03-03", "actual_finish": "2027-03-05", "links": [{"from": "A"}]}`,
        `{"id": "C", "days": 2, "links": [{"from": "A", "kind": "FS", "lag": -1}, {"from": "B"}]}`,
      ],
      status_date: "2027-03-10",
    )
    report = run_as_saved(
      "--skip-finished --keep-calendars --explain B --explain A",
      "left_out_and_out_of_sequence",
    )
    expect section(report, "Links out of sequence")
      == ["Links out of sequence: 1", "  Task  Name  Link", "  B     B     FS from A"]
    expect report.lines().has("B is finished.")
  })
}

test "if every task is left out, the file has only its header" with scenarios {
  with_tool(() => {
    write_schedule(
      [
        `{"id": "A", "days": 2, "actual_start": "2027-03-01", "actual_finish": "2027-03-02"}`,
        `{"id": "B", "days": 3, "actual_start": "2027-03-03", "actual_finish": "2027-03-08", "links": [{"from": "A"}]}`,
      ],
      status_date: "2027-03-10",
    )
    report = run_as_saved("--skip-finished", "all_left_out")
    expect section(report, "Converted") == [
      "Converted 0 tasks into 0 rows, with finish-to-start links alone.",
      "Every task keeps its dates, working days and cost. The project finishes on 2027-03-08.",
      "Progress by 2027-03-10: 2 finished and left out, 0 under way, 0 not started.",
    ]
    expect written_rows() == []
  })
}

test "with nothing finished, skipping changes only the line on progress" with scenarios {
  with_tool(() => {
    write_schedule([
      `{"id": "A", "days": 2}`,
      `{"id": "B", "days": 3, "links": [{"from": "A", "kind": "FS", "lag": 1}]}`,
    ])
    report = run_as_saved("--skip-finished --keep-calendars", "nothing_finished")
    expect section(report, "Converted") == [
      "Converted 2 tasks into 3 rows, with finish-to-start links alone.",
      "Every task keeps its dates, working days and cost. The project finishes on 2027-03-08.",
    ]
    skipped = read_file("new.csv")
    expect report_lines("--skip-finished --keep-calendars") == report_lines("--keep-calendars")
    expect read_file("new.csv") == skipped

    write_schedule([`{"id": "A", "days": 2}`], status_date: "2027-03-10")
    expect report_lines("--skip-finished")[2]
      == "Progress by 2027-03-10: 0 finished and left out, 0 under way, 1 not started."
  })
}

test "a task that's left out still has its dates and its progress checked" with scenarios {
  with_tool(() => {
    write_schedule(
      [
        `{"id": "A", "days": 3, "finish": "2027-03-03", "actual_start": "2027-03-01", "actual_finish": "2027-03-04"}`,
        `{"id": "B", "days": 2, "links": [{"from": "A"}]}`,
      ],
      status_date: "2027-03-10",
    )
    expect run_command("s.json --out new.csv --skip-finished")
      == exit_with(1, "A finishes on 2027-03-04, not 2027-03-03")

    write_schedule(
      [`{"id": "A", "days": 3, "actual_start": "2027-03-08", "actual_finish": "2027-03-10"}`],
      status_date: "2027-03-10",
    )
    expect run_command("s.json --out new.csv --skip-finished")
      == exit_with(1, "task A: an actual date isn't before the status date")
    expect read_file("new.csv") is none
  })
}

test "a slab that's left out still has time to cure" with scenarios {
  with_tool(() => {
    write_schedule(
      [
        `{"id": "SLAB", "days": 4, "actual_start": "2027-03-02", "actual_finish": "2027-03-05"}`,
        `{"id": "FRAME", "days": 3, "links": [{"from": "SLAB", "lag": 10, "lag_calendar": "every day"}]}`,
      ],
      status_date: "2027-03-10",
    )
    expect report_lines("--skip-finished")[4..9] == [
      "Pinned dates: 1",
      "  Row  Task   Name   Not before  Why",
      "  1    FRAME  FRAME  2027-03-16  FS+10 from SLAB holds it, and that task is left out",
      "",
      "Links with no finish-to-start form: 0",
    ]
    expect written_rows()
      == ["1,FRAME,task,FRAME,3,0.00,every day,,2027-03-16,2027-03-16,2027-03-18"]
  })
}

// The rows of new.csv, which has to begin with the header.
fn written_rows() -> List<Text> {
  lines = (read_file("new.csv") else "").lines()
  expect lines[0] == "id,name,kind,original,days,cost,calendar,predecessors,not_before,start,finish"
  lines[1..].map(line => Text(line))
}

test "a start milestone and days off that are in the past are done" with scenarios {
  with_tool(() => {
    write_schedule(
      [
        `{"id": "A", "days": 10, "actual_start": "2027-03-01", "remaining": 3}`,
        `{"id": "B", "days": 2, "links": [{"from": "A", "kind": "SS"}]}`,
      ],
      status_date: "2027-03-14",
    )
    _ = run_as_saved("--delay 1", "past_rows")
    expect written_rows() == [
      "1,A: start,done,A,0,0.00,every day,,2027-03-01,2027-03-01,2027-03-01",
      "2,A (1 of 3),done,A,5,0.00,every day,1,,2027-03-01,2027-03-05",
      "3,A: days off,done wait,A,2,0.00,every day,2,,2027-03-06,2027-03-07",
      "4,A (2 of 3),done,A,5,0.00,every day,3,,2027-03-08,2027-03-12",
      "5,A: days off,done wait,A,1,0.00,every day,4,,2027-03-13,2027-03-13",
      "6,A: days off,wait,A,1,0.00,every day,5,,2027-03-14,2027-03-14",
      "7,A (3 of 3),task,A,3,0.00,every day,6,,2027-03-15,2027-03-17",
      "8,B,task,B,2,0.00,every day,1,2027-03-15,2027-03-15,2027-03-16",
    ]
  })
}

// B waits for ten of the site's days after a slab that was finished on Wednesday 2027-03-03.
fn write_curing_slab(status_date: Str) {
  write_schedule(
    [
      `{"id": "SLAB", "days": 3, "actual_start": "2027-03-01", "actual_finish": "2027-03-03"}`,
      `{"id": "B", "days": 3, "links": [{"from": "SLAB", "lag": 10}]}`,
    ],
    status_date: status_date,
  )
}

test "a waiting period is split at the status date" with scenarios {
  with_tool(() => {
    write_curing_slab("2027-03-10")
    _ = run_as_saved("--keep-calendars", "split_wait")
    expect written_rows()[1..] == [
      "2,B: wait after SLAB,done wait,B,4,0.00,site,1,,2027-03-04,2027-03-09",
      "3,B: wait after SLAB,wait,B,6,0.00,site,2,,2027-03-10,2027-03-17",
      "4,B,task,B,3,0.00,site,3,,2027-03-18,2027-03-22",
    ]
  })
}

test "a pin replaces both parts of the waiting period after a task that's left out" with scenarios {
  with_tool(() => {
    write_curing_slab("2027-03-10")
    report = run_as_saved("--keep-calendars --skip-finished", "wait_left_out")
    expect section(report, "Pinned dates") == [
      "Pinned dates: 1",
      "  Row  Task  Name  Not before  Why",
      "  1    B     B     2027-03-18  FS+10 from SLAB holds it, and that task is left out",
    ]
    expect written_rows() == ["1,B,task,B,3,0.00,site,,2027-03-18,2027-03-18,2027-03-22"]
  })
}

test "a status date on a day off splits a waiting period just once" with scenarios {
  with_tool(() => {
    write_curing_slab("2027-03-07")
    _ = report_lines("--keep-calendars")
    expect written_rows()[1..3] == [
      "2,B: wait after SLAB,done wait,B,2,0.00,site,1,,2027-03-04,2027-03-05",
      "3,B: wait after SLAB,wait,B,8,0.00,site,2,,2027-03-08,2027-03-17",
    ]

    _ = report_lines("")
    expect written_rows()[1..3] == [
      "2,B: wait after SLAB,done wait,B,3,0.00,every day,1,,2027-03-04,2027-03-06",
      "3,B: wait after SLAB,wait,B,11,0.00,every day,2,,2027-03-07,2027-03-17",
    ]
  })
}

test "a lead is named, though a delay of the size that's tried doesn't show it" with scenarios {
  with_tool(() => {
    write_schedule([
      `{"id": "A", "days": 5}`,
      `{"id": "B", "days": 5, "not_before": "2027-03-08", "links": [{"from": "A", "lag": -3}]}`,
    ])
    expect delay_lines("--keep-calendars --delay 4")[2]
      .starts_with("  A     overrun  +3             0 ")
    report = run_as_saved("--keep-calendars", "hidden_lead")
    expect section(report, "Leads") == [
      "Leads that may not pass on a delay: 1",
      "  Task  Name  Link",
      "  B     B     FS-3 from A",
    ]
    expect report.lines().has(
      "Delays of 3 working days: 4 tried, 0 with different consequences, 0 with a different project finish"
    )
  })
}

test "a lead isn't named if it's lost, or is from a start or a finished task" with scenarios {
  with_tool(() => {
    write_schedule(
      [
        `{"id": "Z", "days": 3, "actual_start": "2027-03-01", "actual_finish": "2027-03-03"}`,
        `{"id": "P", "days": 5, "links": [{"from": "Z", "lag": -1}]}`,
        `{"id": "A", "days": 5, "actual_start": "2027-03-08", "remaining": 2, "links": [{"from": "P"}]}`,
        `{"id": "B", "days": 10, "links": [{"from": "A", "lag": -2}]}`,
        `{"id": "C", "days": 2, "links": [{"from": "B", "kind": "FF", "lag": -1}, {"from": "P", "lag": -9}, {"from": "B", "kind": "SS", "lag": -1}]}`,
      ],
      status_date: "2027-03-10",
    )
    report = run_as_saved("--keep-calendars", "leads_not_named")
    expect section(report, "Links with no finish-to-start form") == [
      "Links with no finish-to-start form: 2",
      "  Task  Name  Link",
      "  C     C     FS-9 from P",
      "  C     C     SS-1 from B",
    ]
    expect section(report, "Leads") == [
      "Leads that may not pass on a delay: 2",
      "  Task  Name  Link",
      "  B     B     FS-2 from A",
      "  C     C     FF-1 from B",
    ]
  })
}

test "the planner is told of the built-in calendar that a finish milestone is on" with scenarios {
  with_tool(() => {
    write_schedule(
      [
        `{"id": "A", "days": 5}`,
        `{"id": "B", "days": 5, "links": [{"from": "A", "kind": "FF"}]}`,
        `{"id": "C", "days": 2, "calendar": "weekend", "links": [{"from": "B"}]}`,
      ],
      calendars: [site, `{"name": "weekend", "week": ["sat", "sun"]}`],
    )
    report = run_as_saved("--keep-calendars", "built_in_calendar")
    expect report.lines()[2]
      == `Give the owner's tool a calendar "every day" with no days off, for 1 row.`
    expect report_lines("")[2] == ""
  })
}

test "a milestone that's reached on its predecessor's last day is in sequence" with scenarios {
  with_tool(() => {
    write_schedule(
      [
        `{"id": "A", "days": 2, "actual_start": "2027-03-02", "actual_finish": "2027-03-03"}`,
        `{"id": "M", "days": 0, "actual_start": "2027-03-03", "actual_finish": "2027-03-03", "links": [{"from": "A"}]}`,
        `{"id": "EARLY", "days": 0, "actual_start": "2027-03-02", "actual_finish": "2027-03-02", "links": [{"from": "A"}, {"from": "M"}]}`,
        `{"id": "GO", "days": 0, "actual_start": "2027-03-01", "actual_finish": "2027-03-01", "links": [{"from": "A", "kind": "SS"}]}`,
        `{"id": "B", "days": 1, "actual_start": "2027-03-03", "actual_finish": "2027-03-03", "links": [{"from": "A"}]}`,
        `{"id": "C", "days": 2, "links": [{"from": "M", "lag": 2}]}`,
      ],
      status_date: "2027-03-04",
    )
    report = run_as_saved("--keep-calendars", "reached_milestones")
    expect section(report, "Links out of sequence") == [
      "Links out of sequence: 4",
      "  Task   Name   Link",
      "  EARLY  EARLY  FS from A",
      "  EARLY  EARLY  FS from M",
      "  GO     GO     SS from A",
      "  B      B      FS from A",
    ]
  })
}

test "a handover milestone at the top doesn't shuffle the tasks that it waits for" with scenarios {
  with_tool(() => {
    write_schedule([
      `{"id": "X", "days": 0, "links": [{"from": "C"}, {"from": "B"}, {"from": "A"}]}`,
      `{"id": "Y", "days": 1, "not_before": "2027-03-05"}`,
      `{"id": "A", "days": 1, "not_before": "2027-03-02", "links": [{"from": "D"}]}`,
      `{"id": "B", "days": 1, "not_before": "2027-03-02"}`,
      `{"id": "C", "days": 1, "not_before": "2027-03-02"}`,
      `{"id": "D", "days": 1, "not_before": "2027-03-02"}`,
    ])
    report = run_as_saved("--keep-calendars", "handover_at_top")
    expect section(report, "Pinned dates") == [
      "Pinned dates: 5",
      "  Row  Task  Name  Not before  Why",
      "  1    B     B     2027-03-02  the original has this limit too",
      "  2    C     C     2027-03-02  the original has this limit too",
      "  3    D     D     2027-03-02  the original has this limit too",
      "  4    A     A     2027-03-02  the original has this limit too",
      "  6    Y     Y     2027-03-05  the original has this limit too",
    ]
    expect written_rows().map(row => Text(row[..3])) == ["1,B", "2,C", "3,D", "4,A", "5,X", "6,Y"]
  })
}

test "a refusal has its own exit code, and writes nothing" with scenarios {
  with_tool(() => {
    write_file("loop.json", ward.replace(`"from": "A"`, `"from": "B"`))
    write_file("late.json", ward.replace("2027-03-01", "9999-12-30"))
    expect run_command("loop.json -o new.csv") == exit_with(1, "the links form a loop: B -> B")
    expect run_command("late.json -o new.csv")
      == exit_with(1, "the schedule runs past the year 9999")
    expect run_command("none.json -o new.csv")
      == exit_with(2, `"none.json": no such file or folder`)
    expect run_command("ward.json -o ./ward.json")
      == exit_with(2, "--out would overwrite the original schedule")
    expect run_command("ward.json -o none/new.csv").exit_code == 3
    expect read_file("new.csv") is none and read_file("ward.json") == ward
  })
}

test "whatever fails, the file is the old one or the new one" with scenarios {
  with_tool(() => {
    write_file("new.csv", "an earlier conversion")
    check_all_or_nothing("ward.json -o new.csv")
  })
}
