// simplelinks SCHEDULE --out FILE
import cli
import io
import system
import ./calendar { DateOutOfRange }
import ./conversion { Mismatch }
import ./delays { Models }
import ./export
import ./handover { Handover }
import ./input
import ./report { explain, report }

type DelayDays = Int where 1 <= it <= input.max_days

// Converts a schedule to finish-to-start links, and reports where delays then differ.
data Options {
  schedule: cli.File,
  out: cli.File,         // where to write the new schedule, as CSV
  keep_calendars: Bool,  // for a tool that can give each task a calendar
  skip_finished: Bool,   // leave finished tasks out of the new schedule
  delay: DelayDays = 3,  // how many working days to delay each task by
  explain: List<Text>,   // list every task that's off after delays of this one
}

Options is cli.Cli {
  schedule as "SCHEDULE",
  out as "-o --out FILE",
  delay as "--delay DAYS",
  explain as "--explain TASK"
}

type Failure = bad_schedule(Text) | bad_usage(Text) | not_written(Text)

// Whether standard output is redirected to the file `out`, which saving would replace. A system
// that won't say where standard output goes is no reason to refuse a run.
fn holds_report(out: Path) -> Bool {
  report_file = (io.stat("/dev/stdout") catch _ { none }) else return false
  out_file = io.stat(out) else return false
  out_file.kind is :file and out_file.is_same_file(report_file)
}

fn run(options: Options) {
  // A run only succeeds if the whole report was printed, for delays of the size that was asked for.
  claim if succeeds {
    any report(_, days) returned text {
      days == options.delay and io.printed() is some(printed) and printed.starts_with(text)
    }
  }

  source = io.read(options.schedule.path()) catch e { fail Failure.bad_usage("{e}") }
  overwrites_input = io.is_same_file(options.schedule.path(), options.out.path()) catch e {
    fail Failure.not_written("{e}")
  }

  if overwrites_input {
    fail Failure.bad_usage("--out would overwrite the original schedule")
  }

  overwrites_report = holds_report(options.out.path()) catch e { fail Failure.not_written("{e}") }
  if overwrites_report { fail Failure.bad_usage("--out would overwrite the report") }

  schedule = input.read(source) catch e { fail Failure.bad_schedule("{e}") }
  explained = options.explain.map(id => {
    schedule.tasks.find_where(task => task.id == id)
      else fail Failure.bad_usage("--explain: there is no task \"{id}\"")
  })

  handover = Handover {
    target: if options.keep_calendars { :with_calendars } else { :without_calendars },
    skips_finished: options.skip_finished,
  }

  plan = conversion.plan_for(schedule, handover)
  table = export.to_csv(schedule, plan)
  models = Models(schedule, handover, plan)
  var findings = report(models, options.delay)
  for task in explained { findings += "\n" + explain(models, task, options.delay) }

  io.save(options.out.path(), table) catch e { fail Failure.not_written("{e}") }
  io.write_stdout(findings) catch e { fail Failure.not_written("the report was lost: {e}") }
}

fn report_error(exit_code: u8, message: Str) -> u8 {
  io.report(exit_code, "simplelinks: {system.unquoted_line(message)}")
}

fn main() -> u8 {
  options = cli.read<Options>("simplelinks") catch e { return cli.report(e) }
  run(options) catch e {
    return match e {
      DateOutOfRange(_) => report_error(1, "the schedule runs past the year 9999")
      Mismatch(mismatch) => report_error(1, "{mismatch}")
      Failure(:bad_schedule(message)) => report_error(1, message)
      Failure(:bad_usage(message)) => report_error(2, message)
      Failure(:not_written(message)) => report_error(3, message)
    }
  }

  0
}
