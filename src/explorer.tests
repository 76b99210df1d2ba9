import graph
import ./samples { Few, Sketch, Spot }
import ./ways

// Reports were once made with the graph library's search, and have to keep the routes that it
// chose.
test "in whole minutes, it settles every tie as the graph library does" (
  sketch: Sketch,
  searches: List<(List<Spot>, Few)>,
) {
  var district = Sketch { ..sketch, fractions: none }.district()
  if each(true, false) {
    for edit path in district.paths { path.minutes %= 3 }  // This makes ties common.
  }

  var explorer = Explorer(district), search = graph.Search.new(district.places.size)
  ends = district.paths.map(path => (Int(path.from), Int(path.to)))
  network = graph.Network.undirected(district.places.size, ends) else panic("the ends are places")
  exits = ways.Checker(district).exits
  costs = district.paths.map(path => u32(path.minutes.to_int(:down)))
  for (starts, limit) in searches {
    var expected = List<Arrival>()
    search.start(starts.map(to => graph.Step { to, cost: 0 }))
    while search.next() is some((place, minutes)) and minutes <= limit {
      if search.paths.last_step(place) is some((_, edge)) {
        expected.push(Arrival { place: PlaceId(place), path: PathId(edge) })
      }

      search.relax_out_edges(network, costs, _ => 0)
    }

    expect explorer.search(exits, starts.map(start => PlaceId(start)), Minutes(limit)) == expected
    for arrival in expected {
      outward = search.paths.path(Int(arrival.place)) else panic("it was reached")
      expect explorer.route_from(arrival.place)
        == outward.edges.reversed().map(edge => PathId(edge))
    }
  }
}

test "a queue key holds any time and any place that a network can have" {
  minutes = Minutes.units(each(0, 1, 429_496_729_500, Int.max_value()))
  place = PlaceId(each(0, 1, 1 << 30))
  expect unpack(pack(minutes, place)) == (minutes, place)
}
