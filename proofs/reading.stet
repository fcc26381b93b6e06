// A walk that starts at the root, and goes on until nothing is new, finds just what's reached.

part of reading

pub proof fn reaches_root(reading: Reading) {
  claim every region in reading.root_regions() { reading.is_reached(region) }

  spec route = Route { regions: reading.root_regions() }
  prove every region in route.regions { reading.is_route_to(route, region) }
}

pub proof fn reaches_further(reading: Reading, outer: Region, place: Place, region: Region) {
  require reading.is_reached(outer)
  require outer.has_record(reading.layout, place) and reading.leads_to(place, region)

  claim reading.is_reached(region)

  prove every route: Route {
    if reading.is_route_to(route, outer) { reading.is_reached(region) }
  } by {
    prove reading.is_route_to(Route { regions: route.regions + [region] }, region)
  }
}

// Whether these regions include the root, and all that any of them leads to.
pub spec fn Reading.is_closed(self, regions: [Region]) -> Bool {
  (every region in @root_regions() { regions.has(region) }) and every outer in regions {
    every region: Region {
      if @is_step(outer, region) { regions.has(region) }
    }
  }
}

// This is by induction along a route, which the prover finds by itself.
pub proof fn reaches_no_further(reading: Reading, regions: [Region]) {
  claim if reading.is_closed(regions) {
    every region: Region {
      if reading.is_reached(region) { regions.has(region) }
    }
  }
}

// A region that starts with a value is itself a value, or one that shows its last digits.
pub proof fn has_whole_values(reading: Reading) {
  require reading.message.size <= max_extent

  claim every part: Value {
    if reading.is_prefix_of_reached(region_of(part)) { reading.is_prefix_of_value(part) }
  } by {
    prove every region: Region {
      if reading.is_reached(region) and region_of(part).is_prefix_of(region) {
        reading.is_prefix_of_value(part)
      }
    } by {
      stays_inside(reading, region)
      spec whole = Value { ..part, end: region.end }
      prove reading.shows_last(region) or (reading.is_value(whole) and part.is_prefix_of(whole))
    }
  }
}

proof fn stays_inside(reading: Reading, region: Region) {
  require reading.is_reached(region)

  claim region.end <= reading.message.size

  prove every place: Place {
    if reading.leads_to(place, region) { region.end <= reading.message.size }
  }
}

pub proof fn shows_at_most_half(reading: Reading, region: Region) {
  require reading.is_reached(region)

  claim is_long_enough(region)

  prove every place: Place {
    if reading.leads_to(place, region) { is_long_enough(region) }
  }
}

pub spec fn is_long_enough(region: Region) -> Bool {
  if region.item is :last(n) { region.end - region.start >= 2 * n } else { true }
}

// A shortened value lies inside its whole one, so it can't disturb one that overlaps nothing.
pub proof fn is_listed_whole(reading: Reading, values: [Value], value: Value) {
  require reading.overlaps_nothing(value)
  require every other in values { reading.is_value_or_prefix(other) }
  require any other in values { other.start < value.end <= other.end }

  claim values.has(value) and every other in values { value.holds_or_misses(other) }
}
