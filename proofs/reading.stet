// A walk that starts at the root, and goes on until nothing is new, finds just what's reached.

part of reading

pub proof fn reaches_root(layout: Layout, message: [u8], full_size: u64) {
  claim every run in root_of(layout, message) { is_reached(layout, message, full_size, run) }

  spec route = Route { runs: root_of(layout, message) }
  prove every run in route.runs { is_route_to(layout, message, full_size, route, run) }
}

pub proof fn reaches_further(
  layout: Layout,
  message: [u8],
  full_size: u64,
  outer: Run,
  place: Place,
  run: Run,
) {
  require is_reached(layout, message, full_size, outer)
  require outer.has_record(layout, place) and leads_to(layout, message, full_size, place, run)

  claim is_reached(layout, message, full_size, run)

  prove every route: Route {
    if is_route_to(layout, message, full_size, route, outer) {
      is_reached(layout, message, full_size, run)
    }
  } by {
    prove is_route_to(layout, message, full_size, Route { runs: route.runs + [run] }, run)
  }
}

// Whether these runs include the root, and all that any of them leads to.
pub spec fn is_closed(layout: Layout, message: [u8], full_size: u64, runs: [Run]) -> Bool {
  (every run in root_of(layout, message) { runs.has(run) }) and every outer in runs {
    every run: Run {
      if is_step(layout, message, full_size, outer, run) { runs.has(run) }
    }
  }
}

// This is by induction along a route, which the prover finds by itself.
pub proof fn reaches_no_further(layout: Layout, message: [u8], full_size: u64, runs: [Run]) {
  claim if is_closed(layout, message, full_size, runs) {
    every run: Run {
      if is_reached(layout, message, full_size, run) { runs.has(run) }
    }
  }
}

// A run that starts with a value is itself a value, or one that shows its last digits.
pub proof fn has_whole_values(layout: Layout, message: [u8], full_size: u64) {
  claim every part: Value {
    if starts_reached(layout, message, full_size, run_of(part)) {
      starts_value(layout, message, full_size, part)
    }
  } by {
    prove every run: Run {
      if is_reached(layout, message, full_size, run) and run_of(part).is_start_of(run) {
        starts_value(layout, message, full_size, part)
      }
    } by {
      stays_inside(layout, message, full_size, run)
      spec whole = Value { ..part, end: run.end }
      prove shows_last(layout, message, full_size, run)
        or (is_value(layout, message, full_size, whole) and part.is_start_of(whole))
    }
  }
}

proof fn stays_inside(layout: Layout, message: [u8], full_size: u64, run: Run) {
  require is_reached(layout, message, full_size, run)

  claim run.end <= message.size

  prove every place: Place {
    if leads_to(layout, message, full_size, place, run) { run.end <= message.size }
  }
}

pub proof fn shows_at_most_half(layout: Layout, message: [u8], full_size: u64, run: Run) {
  require is_reached(layout, message, full_size, run)

  claim is_long_enough(run)

  prove every place: Place {
    if leads_to(layout, message, full_size, place, run) { is_long_enough(run) }
  }
}

pub spec fn is_long_enough(run: Run) -> Bool {
  if run.item is :last(n) { run.end - run.start >= 2 * n } else { true }
}
