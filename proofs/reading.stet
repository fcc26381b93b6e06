// A walk that starts at the root, and goes on until nothing is new, finds just what's reached.

part of reading

pub proof fn reaches_root(layout: Layout, message: [u8]) {
  claim every run in root_of(layout, message) { is_reached(layout, message, run) }

  spec route = Route { runs: root_of(layout, message) }
  prove every run in route.runs { is_route_to(layout, message, route, run) }
}

pub proof fn reaches_further(layout: Layout, message: [u8], outer: Run, place: Place, run: Run) {
  require is_reached(layout, message, outer)
  require outer.has_record(layout, place) and leads_to(layout, message, place, run)

  claim is_reached(layout, message, run)

  prove is_step(layout, message, outer, run)
  prove every route: Route {
    if is_route_to(layout, message, route, outer) { is_reached(layout, message, run) }
  } by {
    prove is_route_to(layout, message, Route { runs: route.runs + [run] }, run)
  }
}

// Whether these runs include the root, and all that any of them leads to.
pub spec fn is_closed(layout: Layout, message: [u8], runs: [Run]) -> Bool {
  (every run in root_of(layout, message) { runs.has(run) }) and every outer in runs {
    every run: Run {
      if is_step(layout, message, outer, run) { runs.has(run) }
    }
  }
}

pub proof fn reaches_no_further(layout: Layout, message: [u8], runs: [Run]) {
  claim if is_closed(layout, message, runs) {
    every run: Run {
      if is_reached(layout, message, run) { runs.has(run) }
    }
  }

  if not is_closed(layout, message, runs) { return }
  prove every route: Route {
    every run: Run {
      if is_route_to(layout, message, route, run) { runs.has(run) }
    }
  } by {
    stays_inside(layout, message, runs, route, route.runs.size - 1)
  }
}

proof fn stays_inside(layout: Layout, message: [u8], runs: [Run], route: Route, i: Int) {
  require is_closed(layout, message, runs)

  claim every end: Run {
    if is_route_to(layout, message, route, end) and 0 <= i < route.runs.size {
      runs.has(route.runs[i])
    }
  }

  if i > 0 { stays_inside(layout, message, runs, route, i - 1) }
}
