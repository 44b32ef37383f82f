part of schedule

// Only its predecessors' dates decide where a task goes.
proof fn same_predecessors(
  schedule: Schedule,
  task: Task,
  before: [Span],
  now: [Span],
  span: Span,
) {
  require before.size == now.size
  require every link in task.links {
    link.predecessor >= now.size or before[link.predecessor] == now[link.predecessor]
  }

  claim if schedule.is_earliest(task, before, span) { schedule.is_earliest(task, now, span) }

  prove every other: Span {
    schedule.allows(task, before, other) == schedule.allows(task, now, other)
  }
}
