// What the planner asks to hand over. It changes which rows there are, and no task's dates.
import ./calendar { Span }
import ./schedule { Link, Schedule, Task }

// Whether the owner's tool can give each task a calendar.
pub type Target = with_calendars | without_calendars

pub data Handover { target: Target, skips_finished: Bool = false }

// Whether the new schedule has no rows for the task.
pub fn Handover.leaves_out(self, task: Task) -> Bool {
  @skips_finished and task.progress is :finished(_)
}

// Whether the new schedule has to stand for this link into `task`. No link holds a finished task.
pub fn Handover.carries(self, schedule: Schedule, task: Task, link: Link) -> Bool {
  task.progress is not :finished(_) and not @leaves_out(schedule.tasks[link.predecessor])
}

pub fn Handover.links_to_carry(self, schedule: Schedule, task: Task) -> List<Link> {
  task.links.filter(link => @carries(schedule, task, link))
}

// When each whole task starts and finishes, or none for one that's left out.
pub spec fn Handover.wholes(self, schedule: Schedule, dates: [Span]) -> [Span?] {
  range_list(0, min(schedule.tasks.size, dates.size)).map(at => @whole_of(schedule, dates, at))
}

spec fn Handover.whole_of(self, schedule: Schedule, dates: [Span], at: Int) -> Span? {
  task = try schedule.tasks.get(at)
  if @leaves_out(task) { none } else { task.whole(try dates.get(at)) }
}
