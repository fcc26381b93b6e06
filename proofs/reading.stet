// A walk that starts at the root, and goes on until nothing is new, finds just what's reached.

part of reading

pub proof fn reaches_root(layout: Layout, message: [u8], full_size: u64) {
  claim every region in root_of(layout, message) { is_reached(layout, message, full_size, region) }

  spec route = Route { regions: root_of(layout, message) }
  prove every region in route.regions { is_route_to(layout, message, full_size, route, region) }
}

pub proof fn reaches_further(
  layout: Layout,
  message: [u8],
  full_size: u64,
  outer: Region,
  place: Place,
  region: Region,
) {
  require is_reached(layout, message, full_size, outer)
  require outer.has_record(layout, place) and leads_to(layout, message, full_size, place, region)

  claim is_reached(layout, message, full_size, region)

  prove every route: Route {
    if is_route_to(layout, message, full_size, route, outer) {
      is_reached(layout, message, full_size, region)
    }
  } by {
    prove is_route_to(
      layout,
      message,
      full_size,
      Route { regions: route.regions + [region] },
      region,
    )
  }
}

// Whether these regions include the root, and all that any of them leads to.
pub spec fn is_closed(layout: Layout, message: [u8], full_size: u64, regions: [Region]) -> Bool {
  (every region in root_of(layout, message) { regions.has(region) }) and every outer in regions {
    every region: Region {
      if is_step(layout, message, full_size, outer, region) { regions.has(region) }
    }
  }
}

// This is by induction along a route, which the prover finds by itself.
pub proof fn reaches_no_further(layout: Layout, message: [u8], full_size: u64, regions: [Region]) {
  claim if is_closed(layout, message, full_size, regions) {
    every region: Region {
      if is_reached(layout, message, full_size, region) { regions.has(region) }
    }
  }
}

// A region that starts with a value is itself a value, or one that shows its last digits.
pub proof fn has_whole_values(layout: Layout, message: [u8], full_size: u64) {
  claim every part: Value {
    if is_prefix_of_reached(layout, message, full_size, region_of(part)) {
      is_prefix_of_value(layout, message, full_size, part)
    }
  } by {
    prove every region: Region {
      if is_reached(layout, message, full_size, region) and region_of(part).is_prefix_of(region) {
        is_prefix_of_value(layout, message, full_size, part)
      }
    } by {
      stays_inside(layout, message, full_size, region)
      spec whole = Value { ..part, end: region.end }
      prove shows_last(layout, message, full_size, region)
        or (is_value(layout, message, full_size, whole) and part.is_prefix_of(whole))
    }
  }
}

proof fn stays_inside(layout: Layout, message: [u8], full_size: u64, region: Region) {
  require is_reached(layout, message, full_size, region)

  claim region.end <= message.size

  prove every place: Place {
    if leads_to(layout, message, full_size, place, region) { region.end <= message.size }
  }
}

pub proof fn shows_at_most_half(layout: Layout, message: [u8], full_size: u64, region: Region) {
  require is_reached(layout, message, full_size, region)

  claim is_long_enough(region)

  prove every place: Place {
    if leads_to(layout, message, full_size, place, region) { is_long_enough(region) }
  }
}

pub spec fn is_long_enough(region: Region) -> Bool {
  if region.item is :last(n) { region.end - region.start >= 2 * n } else { true }
}
