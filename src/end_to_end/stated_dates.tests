// The starts and finishes that the planner states.
import server/scenarios { read_file, run_command, write_file }
import ../main { with_tool }
import ./helpers { exit_with, write_schedule }

test "stated dates that match change neither output" with scenarios {
  with_tool(() => {
    command = "s.json --out new.csv --delay 1 --keep-calendars"
    write_schedule(
      [`{"id": "A", "days": 8}`, `{"id": "M", "days": 0, "links": [{"from": "A"}]}`],
      start: "2027-03-03",
    )
    unstated = (run_command(command), read_file("new.csv"))

    write_file("new.csv", "")
    write_schedule(
      [
        `{"id": "A", "days": 8, "start": "2027-03-03", "finish": "2027-03-12"}`,
        `{"id": "M", "days": 0, "finish": "2027-03-15", "links": [{"from": "A"}]}`,
      ],
      start: "2027-03-03",
    )
    result = run_command(command)
    expect (result, read_file("new.csv")) == unstated
    expect result.exit_code == 0 and result.stdout.contains("finishes on 2027-03-15")
    expect result.stdout.contains("3 tried, 0 with different consequences")
  })
}

test "a stated date that doesn't match is refused, and a cause is named before its effects"
    with scenarios {
  with_tool(() => {
    write_schedule([
      `{"id": "C", "days": 1, "start": "2027-03-10", "links": [{"from": "B"}]}`,
      `{"id": "A", "days": 5, "finish": "2027-03-05"}`,
      `{"id": "B", "days": 2, "start": "2027-03-08", "finish": "2027-03-09", "links": [{"from": "A", "lag": 2}]}`,
    ])
    expect run_command("s.json --out new.csv")
      == exit_with(1, "B starts on 2027-03-10, not 2027-03-08")

    write_schedule([`{"id": "A", "days": 5, "start": "2027-03-01", "finish": "2027-03-06"}`])
    expect run_command("s.json --out new.csv")
      == exit_with(1, "A finishes on 2027-03-05, not 2027-03-06")
    expect read_file("new.csv") is none
  })
}

test "stated dates are checked against the dates with progress" with scenarios {
  with_tool(() => {
    write_schedule(
      [
        `{"id": "A", "days": 5}`,
        `{"id": "B", "days": 6, "actual_start": "2027-03-08", "remaining": 3, "start": "2027-03-08", "finish": "2027-03-19", "links": [{"from": "A"}]}`,
        `{"id": "C", "days": 2, "start": "2027-03-23", "links": [{"from": "B", "kind": "SS", "lag": 4}]}`,
      ],
      status_date: "2027-03-10",
    )
    expect run_command("s.json --out new.csv")
      == exit_with(1, "C starts on 2027-03-12, not 2027-03-23")
  })
}
