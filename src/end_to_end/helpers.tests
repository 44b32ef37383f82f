// What the tests in this folder share. They write s.json, run the real main on it, and read new.csv
// and the report.
import server/scenarios { CommandResult, read_file, run_command, write_file }
import ../schedule_files { schedule_json, site }

pub fn write_schedule(
  tasks: [Str],
  start: Str = "2027-03-01",
  calendars: [Str] = [site],
  status_date: Str? = none,
) {
  write_file("s.json", schedule_json(tasks, start, calendars, status_date))
}

// B gets a finish milestone, which waits for a lag after M.
pub fn write_held_finish() {
  write_schedule([
    `{"id": "M", "days": 0}`,
    `{"id": "B", "days": 2, "not_before": "2027-03-08", "links": [{"from": "M", "kind": "FF", "lag": 6}]}`,
  ])
}

// B waits for ten of the site's days after a slab that was finished on Wednesday 2027-03-03.
pub fn write_curing_slab(status_date: Str) {
  write_schedule(
    [
      `{"id": "SLAB", "days": 3, "actual_start": "2027-03-01", "actual_finish": "2027-03-03"}`,
      `{"id": "B", "days": 3, "links": [{"from": "SLAB", "lag": 10}]}`,
    ],
    status_date: status_date,
  )
}

pub fn exit_with(exit_code: Int, message: Str) -> CommandResult {
  CommandResult { exit_code, stderr: "simplelinks: {message}\n" }
}

pub fn report_lines(options: Str) -> List<Text> {
  result = run_command("s.json --out new.csv {options}")
  expect result.exit_code == 0
  result.stdout.lines().map(line => Text(line))
}

// The report on s.json, from the heading of its delays on.
pub fn delay_lines(options: Str) -> List<Text> {
  lines = report_lines(options)
  heading = lines.find_where(line => line.starts_with("Delays of")) else panic("no such section")
  copy lines[heading..]
}

const saved_reports = embed "reports/"

// Converts s.json, and returns the report, all of which has to match reports/NAME.txt.
// That leaves a test free to show just the lines that it's about.
pub fn run_as_saved(options: Str, name: Str) -> Text {
  (_, saved) = saved_reports.first_where(file => file.0 == "{name}.txt") else panic("no such file")
  result = run_command("s.json --out new.csv {options}")
  expect result.exit_code == 0
  expect result.stdout == saved.utf8_lossy()
  result.stdout
}

// The lines of the report's section that begins with these words.
pub fn section(report: Str, heading: Str) -> List<Text> {
  found = report.split_text("\n\n").first_where(text => text.starts_with(heading))
  (found else panic("no such section")).lines().map(line => Text(line))
}

// The rows of new.csv, which has to begin with the header.
pub fn written_rows() -> List<Text> {
  lines = (read_file("new.csv") else "").lines()
  expect lines[0] == "id,name,kind,original,days,cost,calendar,predecessors,not_before,start,finish"
  lines[1..].map(line => Text(line))
}
