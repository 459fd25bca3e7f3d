fn need(chain: Int, fits: [Int]) -> Need {
  Need { chain_id: ChainId(chain), fits: Set.of(fits.map(part => PartId(part))) }
}

fn on_order(part: Int, chain: Int? = none) -> Supply {
  Supply { part_id: PartId(part), chain_id: chain.map(id => ChainId(id)), has_arrived: false }
}

fn on_shelf(part: Int, chain: Int? = none) -> Supply {
  Supply { ..on_order(part, chain), has_arrived: true }
}

test "a more urgent gap doesn't take another's part" {
  expect direct([need(1, [7]), need(2, [7])], [on_shelf(7, 2)]).supply_of == [none, 0]
  expect direct([need(1, [7]), need(2, [7])], [on_order(7, 2)]).supply_of == [none, 0]
}

test "a spare goes to the most urgent gap that it fits" {
  needs = [need(1, [8]), need(2, [7]), need(3, [7])]
  expect direct(needs, [on_shelf(7)]).supply_of == [none, 0, none]
}

test "an order that no longer fits its own gap is a spare" {
  expect direct([need(1, [8]), need(2, [7])], [on_order(7, 1)]).supply_of == [none, 0]
}

test "a gap that takes a spare from the shelf frees its own order for another" {
  expect direct([need(1, [7]), need(2, [7])], [on_shelf(7), on_order(7, 1)]).supply_of == [0, 1]
}

test "of a gap's two orders, it gets the one that's due first" {
  expect direct([need(1, [7])], [on_order(7, 1), on_order(7, 1)]).need_of == [0, none]
}

expect direct([], [on_shelf(7)]).need_of == [none]
expect direct([need(1, [7])], []).supply_of == [none]
