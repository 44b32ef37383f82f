// The options and the exit codes. These tests run the real main on a simulated machine, as do those
// in end_to_end/, which has a file for each subject.
import server/scenarios { check_all_or_nothing, read_file, run_command, write_file }
import ./end_to_end/helpers { exit_with, write_schedule, written_rows }

const ward = """
  \{
    "start": "2027-03-01",
    "calendars": [\{"name": "site", "week": ["mon", "tue", "wed", "thu", "fri"]}],
    "tasks": [
      \{"id": "A", "name": "Walls, east", "days": 6, "cost": 600},
      \{"id": "B", "name": "Wiring", "days": 4, "links": [\{"from": "A", "lag": -2}]}
    ]
  }
  """

pub fn with_tool(scene: fn()) {
  scenarios.run(main, autostart: false, files: [("ward.json", ward)], scene)
}

test "the new schedule is written, with or without calendars" with scenarios {
  with_tool(() => {
    expect run_command("ward.json --out new.csv --keep-calendars").exit_code == 0
    expect written_rows() == [
      `1,"Walls, east (1 of 2)",task,A,4,400.00,site,,,2027-03-01,2027-03-04`,
      `2,"Walls, east (2 of 2)",task,A,2,200.00,site,1,,2027-03-05,2027-03-08`,
      "3,Wiring,task,B,4,0.00,site,1,,2027-03-05,2027-03-10",
    ]

    expect run_command("ward.json --out new.csv").exit_code == 0
    expect read_file("new.csv") is some(text) and text.contains("Wiring: days off")
  })
}

test "the report is printed, for delays of the size that's asked for" with scenarios {
  with_tool(() => {
    expect run_command("ward.json -o new.csv").stdout.contains("Delays of 3 working days")
    expect run_command("ward.json -o new.csv --keep-calendars --delay 2").stdout
      .contains("A     overrun  +2             0         1          B starts 4 days earlier")
    expect run_command("ward.json -o new.csv --delay 0").exit_code == 2
  })
}

test "the default delay isn't a whole week, which would hide fixed weekends" with scenarios {
  with_tool(() => {
    expect run_command("ward.json -o new.csv").stdout.contains("late start")
    expect not run_command("ward.json -o new.csv --delay 5").stdout.contains("late start")
  })
}

test "one task's delays can be shown in full" with scenarios {
  with_tool(() => {
    result = run_command("ward.json -o new.csv --keep-calendars --delay 2 --explain A")
    expect result.stdout.lines().last_items(5) == [
      "A, late start of 2 working days: 0 tasks off",
      "",
      "A, overrun of 2 working days: 1 task off",
      "  Task  Name    In the original           In the new schedule",
      "  B     Wiring  2027-03-09 to 2027-03-12  2027-03-05 to 2027-03-10",
    ]
    both = run_command("ward.json -o new.csv --keep-calendars --explain B --explain A").stdout
    expect both.lines().filter(line => line.ends_with(" off") and line.contains(":")) == [
      "B, late start of 3 working days: 0 tasks off",
      "B, overrun of 3 working days: 0 tasks off",
      "A, late start of 3 working days: 0 tasks off",
      "A, overrun of 3 working days: 1 task off",
    ]
    expect run_command("ward.json -o new.csv --explain Z")
      == exit_with(2, `--explain: there is no task "Z"`)
  })
}

test "a refusal has its own exit code, and writes nothing" with scenarios {
  with_tool(() => {
    write_file("loop.json", ward.replace(`"from": "A"`, `"from": "B"`))
    write_file("late.json", ward.replace("2027-03-01", "9999-12-30"))
    expect run_command("loop.json -o new.csv") == exit_with(1, "the links form a loop: B -> B")
    expect run_command("late.json -o new.csv")
      == exit_with(1, "the schedule runs past the year 9999")
    expect run_command("none.json -o new.csv")
      == exit_with(2, `"none.json": no such file or folder`)
    expect run_command("ward.json -o ./ward.json")
      == exit_with(2, "--out would overwrite the original schedule")
    expect run_command("ward.json -o none/new.csv").exit_code == 3
    expect read_file("new.csv") is none and read_file("ward.json") == ward
  })
}

test "whatever fails, the file is the old one or the new one" with scenarios {
  with_tool(() => {
    write_file("new.csv", "an earlier conversion")
    check_all_or_nothing("ward.json -o new.csv")
  })
}

test "links in a circle are refused even if some dates would satisfy them" with scenarios {
  with_tool(() => {
    write_schedule([
      `{"id": "A", "days": 5, "links": [{"from": "B", "kind": "FF"}]}`,
      `{"id": "B", "days": 2, "links": [{"from": "A", "kind": "SS"}]}`,
    ])
    before = read_file("s.json")
    expect run_command("s.json --out new.csv") == exit_with(1, "the links form a loop: B -> A -> B")
    expect read_file("new.csv") is none and read_file("s.json") == before
  })
}

test "the original schedule is never overwritten" with scenarios {
  with_tool(() => {
    write_schedule([`{"id": "A", "days": 5}`])
    before = read_file("s.json")
    expect run_command("s.json --out ./s.json")
      == exit_with(2, "--out would overwrite the original schedule")
    expect read_file("new.csv") is none and read_file("s.json") == before
  })
}
