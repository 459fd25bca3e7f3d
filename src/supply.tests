import random

fn need(chain: Int, fits: [Int]) -> Need {
  Need { chain_id: ChainId(chain), fits: Set.of(fits.map(part => PartId(part))) }
}

fn on_order(part: Int, chain: Int? = none) -> Supply {
  Supply { part_id: PartId(part), chain_id: chain.map(id => ChainId(id)), stage: :expected }
}

fn on_shelf(part: Int, chain: Int? = none) -> Supply {
  Supply { ..on_order(part, chain), stage: :arrived }
}

fn overdue(part: Int, chain: Int? = none) -> Supply {
  Supply { ..on_order(part, chain), stage: :overdue }
}

test "a more urgent gap doesn't take another's part" {
  expect direct([need(1, [7]), need(2, [7])], [on_shelf(7, 2)]).supply_of == [none, 0]
  expect direct([need(1, [7]), need(2, [7])], [on_order(7, 2)]).supply_of == [none, 0]
}

test "a spare goes to the most urgent gap that it fits" {
  needs = [need(1, [8]), need(2, [7]), need(3, [7])]
  expect direct(needs, [on_shelf(7)]).supply_of == [none, 0, none]
}

test "an order that no longer fits its own gap is a spare" {
  expect direct([need(1, [8]), need(2, [7])], [on_order(7, 1)]).supply_of == [none, 0]
}

test "a gap that takes a spare from the shelf frees its own order for another" {
  expect direct([need(1, [7]), need(2, [7])], [on_shelf(7), on_order(7, 1)]).supply_of == [0, 1]
}

test "of a gap's two orders, it gets the one that's due first" {
  expect direct([need(1, [7])], [on_order(7, 1), on_order(7, 1)]).need_of == [0, none]
}

test "a gap prefers a part that's here to one that's expected, and that to an overdue one" {
  worst_first = [
    overdue(7),
    overdue(7, 1),
    on_order(7),
    on_order(7, 1),
    on_shelf(7),
    on_shelf(7, 1),
  ]
  last = each(0..6)
  expect direct([need(1, [7])], worst_first[..last + 1]).supply_of == [last]
}

expect direct([], [on_shelf(7)]).need_of == [none]
expect direct([need(1, [7])], []).supply_of == [none]

// ## Sharing out the shelf
test "gaps change to other spares in turn, to free one for a gap that takes nothing else" {
  needs = [need(1, [7, 8]), need(2, [8, 9]), need(3, [7])]
  expect direct(needs, [on_shelf(7), on_shelf(8), on_shelf(9)]).supply_of == [1, 2, 0]
}

test "a gap's own delivered part isn't rearranged, and nor is a part on order" {
  needs = [need(1, [7, 8]), need(2, [7])]
  expect direct(needs, [on_shelf(7, 1), on_shelf(8)]).supply_of == [0, none]
  expect direct(needs, [on_shelf(7, 1), on_shelf(8, 1)]).supply_of == [0, none]
  expect direct(needs, [on_shelf(7), on_order(8)]).supply_of == [0, none]
  expect direct(needs, [on_order(7), on_order(8)]).supply_of == [0, none]
}

test "a gap that's served by a rearrangement frees its own order for another" {
  needs = [need(1, [7, 8]), need(2, [7]), need(3, [7])]
  expect direct(needs, [on_shelf(7), on_shelf(8), on_order(7, 2)]).supply_of == [1, 0, 2]
}

// Tries every way to give each need one of these parts or none, and returns the most that get one.
fn most_filled(needs: [Need], parts: [PartId]) -> Int {
  first = needs.first() else return 0
  var most = most_filled(needs[1..], parts)
  for at, part_id in parts {
    if not first.fits.has(part_id) { continue }
    most = max(most, 1 + most_filled(needs[1..], parts[..at] + parts[at + 1..]))
  }

  most
}

test "no other arrangement of the spares fills more gaps, or more of the most urgent" {
  var rng = random.new(1)
  for _ in 0..2000 {
    needs = List.filled_by(6, at => need(at, List.filled_by(2, _ => rng.below(5))))
    shelf = List.filled_by(rng.below(7), _ => on_shelf(rng.below(5)))
    got = direct(needs, shelf).supply_of
    for count in 1..=needs.size {
      expect got[..count].count(spare => spare is not none)
        == most_filled(needs[..count], shelf.map(spare => spare.part_id))
    }
  }
}
