// The terms in which a walker's methods say what they need, and what they've done.

part of walk

// Only the caller reports the budget, and only a full size can show a cut.
spec fn can_find(problem: Problem, message: [u8], full_size: Int) -> Bool {
  problem != :over_budget and (message.size < full_size or problem is not :cut_short | :shortened)
}

spec fn Walker.can_hold(self, link: Link) -> Bool {
  link.name < @layout.names.size
    and link.is_inside(@message.size)
    and can_find(link.problem else :overlapped, @message, @full_size)
}

spec fn Walker.can_visit(self, field: Field, base: Size) -> Bool {
  base < @message.size and field.is_valid_in(@layout.records, @layout.names)
}

// Only the second walk drops links, or some of their items.
spec fn Walker.has_dropped(self) -> Bool { @earlier is not none and @links.size > 0 }

// Whether it may have gone by a lowered count. That leaves the start of a run, and unused room.
spec fn Walker.has_shortened(self) -> Bool { @has_dropped() and @message.size < @full_size }

spec fn Walker.can_reach(self, run: Run) -> Bool {
  is_reached(@layout, @message, @full_size, run)
    or (@has_shortened()
      and (run.item == :plain(:unused) or starts_reached(@layout, @message, @full_size, run)))
}

// Whether it has reached just these runs since `before`, or else dropped or shortened them.
spec fn Walker.has_found(self, before: Walker, runs: [Run]) -> Bool {
  @links.size >= before.links.size
    and (@reached.has_gained(before.reached, runs)
      or (@has_dropped() and @reached.has_gained(before.reached, []))
      or (@has_shortened() and @has_gone_on(before) and every run in @reached.runs {
        before.reached.runs.has(run)
          or run.item == :plain(:unused)
          or any whole in runs { run.is_start_of(whole) }
      }))
}

// Whether it has lost nothing since `before`, and taken no record.
spec fn Walker.has_gone_on(self, before: Walker) -> Bool {
  @links.size >= before.links.size
    and @reached.queue.given == before.reached.queue.given
    and @reached.queue.has_started_again == before.reached.queue.has_started_again
    and @reached.queue.work_left() <= before.reached.queue.work_left()
    and @has_all(before.reached.runs)
}

// Whether all that it has reached since `before` is what this place leads to.
spec fn Walker.has_stayed_in(self, before: Walker, place: Place) -> Bool {
  @has_gone_on(before) and every run in @reached.runs {
    before.reached.runs.has(run)
      or leads_to(@layout, @message, @full_size, place, run)
      or (@has_shortened()
        and (run.item == :plain(:unused) or any whole: Run {
          leads_to(@layout, @message, @full_size, place, whole) and run.is_start_of(whole)
        }))
  }
}

spec fn Walker.has_visited(self, place: Place) -> Bool {
  every run: Run {
    if leads_to(@layout, @message, @full_size, place, run) { @reached.runs.has(run) }
  }
}

spec fn Walker.has_all(self, runs: [Run]) -> Bool {
  every run in runs { @reached.runs.has(run) }
}
