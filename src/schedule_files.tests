// Writes a schedule's JSON, for the tests that read one.

pub const site = `{"name": "site", "week": ["mon", "tue", "wed", "thu", "fri"]}`

// Each task and each calendar is a JSON object. The usual start is a Monday.
pub fn schedule_json(
  tasks: [Str],
  start: Str = "2027-03-01",
  calendars: [Str] = [site],
  status_date: Str? = none,
) -> Text {
  status = status_date.map(date => "\"status_date\": \"{date}\", ") else ""
  "\{\"start\": \"{start}\", {status}"
    + "\"calendars\": [{calendars.join(", ")}], \"tasks\": [{tasks.join(", ")}]}"
}
