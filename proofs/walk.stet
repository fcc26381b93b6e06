// The terms in which a walker's methods say what they need, and what they've done.

part of walk

spec fn Walker.can_hold(self, link: Link) -> Bool {
  link.name < @layout.names.size and link.is_inside(@message.size) and link.problem != :over_budget
}

spec fn Walker.can_visit(self, field: Field, base: Size) -> Bool {
  base < @message.size and field.is_valid_in(@layout.records, @layout.names)
}

// Only the second walk drops links.
spec fn Walker.has_dropped(self) -> Bool { @earlier is not none and @links.size > 0 }

// Whether it has reached just these runs since `before`, or else dropped the link to them.
spec fn Walker.has_found(self, before: Walker, runs: [Run]) -> Bool {
  @links.size >= before.links.size
    and (@reached.has_gained(before.reached, runs)
      or (@has_dropped() and @reached.has_gained(before.reached, [])))
}

// Whether all that it has reached since `before` is what this place leads to.
spec fn Walker.has_stayed_in(self, before: Walker, place: Place) -> Bool {
  @links.size >= before.links.size
    and @reached.queue.given == before.reached.queue.given
    and @reached.queue.work_left() <= before.reached.queue.work_left()
    and @has_all(before.reached.runs)
    and every run in @reached.runs {
      before.reached.runs.has(run) or leads_to(@layout, @message, place, run)
    }
}

spec fn Walker.has_visited(self, place: Place) -> Bool {
  every run: Run {
    if leads_to(@layout, @message, place, run) { @reached.runs.has(run) }
  }
}

spec fn Walker.has_all(self, runs: [Run]) -> Bool {
  every run in runs { @reached.runs.has(run) }
}
