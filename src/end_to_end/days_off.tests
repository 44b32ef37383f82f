// Without calendars, a delay can put work on a day off.
import server/scenarios
import ../main { with_tool }
import ../schedule_files { site }
import ./helpers { delay_lines, run_as_saved, section, write_held_finish, write_schedule }

test "a delay that keeps a task's dates but has it work on a Saturday is listed" with scenarios {
  with_tool(() => {
    write_schedule([`{"id": "A", "days": 5}`], start: "2027-03-03")
    expect delay_lines("--delay 1 --explain A") == [
      "Delays of 1 working day: 2 tried, 1 with different consequences, 0 with a different project finish",
      "  Task  Delay       Original slip  New slip  Tasks off  Furthest off",
      "  A     late start  +1             +1        1          A works on 2027-03-06, a day off",
      "  A slip is how many calendar days later the project finishes.",
      "",
      "A, late start of 1 working day: 1 task off",
      "  Task  Name  In the original           In the new schedule",
      "  A     A     2027-03-04 to 2027-03-10  2027-03-04 to 2027-03-10, works on 2027-03-06",
      "",
      "A, overrun of 1 working day: 0 tasks off",
    ]
  })
}

test "work on a day off is listed though a finish milestone keeps the task's finish"
    with scenarios {
  with_tool(() => {
    write_held_finish()
    expect delay_lines("--delay 5 --explain M") == [
      "Delays of 5 working days: 3 tried, 1 with different consequences, 0 with a different project finish",
      "  Task  Delay       Original slip  New slip  Tasks off  Furthest off",
      "  M     late start  +6             +6        1          B works on 2027-03-13, a day off",
      "  A slip is how many calendar days later the project finishes.",
      "",
      "M, late start of 5 working days: 1 task off",
      "  Task  Name  In the original           In the new schedule",
      "  B     B     2027-03-12 to 2027-03-15  2027-03-12 to 2027-03-15, works on 2027-03-13",
    ]
  })
}

test "work on a day off is counted, but a task whose dates differ is the furthest off"
    with scenarios {
  with_tool(() => {
    write_schedule([
      `{"id": "A", "days": 1}`,
      `{"id": "B", "days": 5, "links": [{"from": "A"}]}`,
      `{"id": "C", "days": 3, "links": [{"from": "B"}]}`,
    ])
    expect delay_lines("--delay 2 --explain A") == [
      "Delays of 2 working days: 6 tried, 5 with different consequences, 5 with a different project finish",
      "  Task  Delay       Original slip  New slip  Tasks off  Furthest off",
      "  A     late start  +4             +2        2          C finishes 2 days earlier",
      "  A     overrun     +4             +2        2          C finishes 2 days earlier",
      "  B     late start  +4             +2        2          C finishes 2 days earlier",
      "  B     overrun     +4             +2        1          C finishes 2 days earlier",
      "  C     late start  +4             +2        1          C finishes 2 days earlier",
      "  A slip is how many calendar days later the project finishes.",
      "",
      "A, late start of 2 working days: 2 tasks off",
      "  Task  Name  In the original           In the new schedule",
      "  B     B     2027-03-04 to 2027-03-10  2027-03-04 to 2027-03-10, works on 2027-03-06",
      "  C     C     2027-03-11 to 2027-03-15  2027-03-11 to 2027-03-13",
      "",
      "A, overrun of 2 working days: 2 tasks off",
      "  Task  Name  In the original           In the new schedule",
      "  B     B     2027-03-04 to 2027-03-10  2027-03-04 to 2027-03-10, works on 2027-03-06",
      "  C     C     2027-03-11 to 2027-03-15  2027-03-11 to 2027-03-13",
    ]
  })
}

test "the earliest day off is named, even a holiday, and on a tie the first task" with scenarios {
  with_tool(() => {
    gas = `{"name": "gas", "week": ["mon", "tue", "wed", "thu", "fri"], "holidays": ["2027-03-03"]}`
    write_schedule(
      [
        `{"id": "M", "days": 0}`,
        `{"id": "A", "days": 6, "links": [{"from": "M"}]}`,
        `{"id": "B", "days": 3, "calendar": "gas", "links": [{"from": "M"}]}`,
        `{"id": "C", "days": 3, "calendar": "gas", "links": [{"from": "M"}]}`,
      ],
      calendars: [site, gas],
    )
    expect delay_lines("--delay 1") == [
      "Delays of 1 working day: 7 tried, 4 with different consequences, 0 with a different project finish",
      "  Task  Delay       Original slip  New slip  Tasks off  Furthest off",
      "  M     late start  +1             +1        3          B works on 2027-03-03, a day off",
      "  A     late start  +1             +1        1          A works on 2027-03-06, a day off",
      "  B     late start  0              0         1          B works on 2027-03-03, a day off",
      "  C     late start  0              0         1          C works on 2027-03-03, a day off",
      "  A slip is how many calendar days later the project finishes.",
    ]
  })
}

test "a day off that a delay takes past the year 9999 doesn't stop the conversion" with scenarios {
  with_tool(() => {
    write_schedule([`{"id": "A", "days": 5}`], start: "9999-12-22")
    expect delay_lines("--delay 6")[2].ends_with("A works on 10000-01-01, a day off")
  })
}

test "a weekend that moves with a late start can make the new schedule slip more" with scenarios {
  with_tool(() => {
    write_schedule([`{"id": "A", "days": 3, "not_before": "2027-03-04"}`])
    report = run_as_saved("--delay 2", "moved_weekend")
    expect section(report, "Delays of") == [
      "Delays of 2 working days: 2 tried, 1 with different consequences, 1 with a different project finish",
      "  Task  Delay       Original slip  New slip  Tasks off  Furthest off",
      "  A     late start  +2             +4        1          A finishes 2 days later",
      "  A slip is how many calendar days later the project finishes.",
    ]
  })
}
