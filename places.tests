type Small = Int where 0 <= it < 40

test "the table has just the places that were added" (added: List<(Small, Small)>) {
  var places = Places.new(), plain = Set<(Small, Small)>(), budget = Budget.new(1 << 30)
  for (record, base) in added {
    expect places.contains(Place { record, base }) == plain.has((record, base))
    places.add(Place { record, base }, edit budget)
    plain.add((record, base))
  }
}

test "many places are all remembered, in 64 bytes each" {
  (count, stride) = (each(6145, 49_153), each(1, 12, 4096))
  var places = Places.new(), budget = Budget.new(u64(65 * count))
  for i in 0..count {
    places.add(Place { record: 3, base: i * stride }, edit budget)
  }

  for i in 0..=count {
    expect places.contains(Place { record: 3, base: i * stride }) == (i < count)
  }
}

test "places that all hash alike are forgotten, and not searched for without end" {
  var places = Places.new(), budget = Budget.new(1 << 30), alike = List<Place>()
  for base in 0..100_000 {
    if (splitmix.mix(u64(base * max_records)) & 255) == 0 { alike.push(Place { record: 0, base }) }
  }

  for place in alike[..2 * max_probes] { places.add(place, edit budget) }
  expect alike.count(place => places.contains(place)) == max_probes
}
