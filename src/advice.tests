import time { Date }
import ./access { OrderId }
import ./calendar { MinutesLeft }

// These tests count days from this one, which is in 2024.
const day_0 = 20_000
const today = 100

// The gap ends chain 1 on vehicle 0, and part 1 fits it.
fn gap_with(orders: [Replacement], minutes_left: MinutesLeft = 12 * 60) -> Request {
  Request {
    chain_id: ChainId(1),
    vehicle_id: VehicleId(0),
    fits: [PartId(1)],
    replacements: orders,
    gaps: [],
    now: Now { today: Date.from_day_number(day_0 + today), minutes_left },
  }
}

fn order(expected_on: DayNumber, part: Int = 1, has_arrived: Bool = false) -> Replacement {
  Replacement {
    order: Order {
      id: OrderId(1),
      reference: "PO-7",
      part_id: PartId(part),
      named_position_id: none,
      chain_id: none,
      reserved_for: none,
      expected_on: Date.from_day_number(day_0 + expected_on),
      status: if has_arrived { :delivered } else { :on_order },
    },
    goes_to: none,
    joins_at: none,
  }
}

fn candidate(
  id: Int,
  due_out_on: DayNumber?,
  removal: WorkMinutes = 60,
  install: WorkMinutes = 60,
) -> Candidate {
  Candidate {
    position_id: PositionId(id),
    vehicle_id: VehicleId(id),
    part_id: PartId(1),
    fits: [PartId(1)],
    lead_days: 14,
    removal_minutes: removal,
    install_minutes: install,
    due_out_on: due_out_on.map(day => day_0 + day),
    is_on_other_chain: false,
  }
}

fn ids(donors: [Donor]) -> List<Int> { donors.map(donor => donor.candidate.position_id.value) }

fn replaced_by(
  orders: [Replacement],
  removal: WorkMinutes = 60,
  install: WorkMinutes = 60,
) -> (Int, Bool) {
  donor = recommend(gap_with(orders), [candidate(1, none, removal, install)])[0]
  (donor.replaced_by - day_0, donor.needs_order)
}

test "a replacement is the chain's first order that fits, or else a new order" {
  expect replaced_by([order(130), order(105)]) == (106, false)
  expect replaced_by([order(130)]) == (131, false)
  expect replaced_by([order(130, has_arrived: true)]) == (101, false)
  expect replaced_by([order(today)]) == (101, false)
  expect replaced_by([]) == (115, true)
  expect replaced_by([order(today - 1)]) == (115, true)
  expect replaced_by([order(105, part: 2)]) == (115, true)
}

test "an order with no chain counts for the position that it names, and no other" {
  early = Replacement { ..order(105), joins_at: PositionId(1) }
  expect replaced_by([early]) == (106, false) and replaced_by([order(130), early]) == (106, false)
  expect replaced_by([Replacement { ..early, joins_at: PositionId(2) }]) == (115, true)
  expect replaced_by([Replacement { ..order(105, part: 2), joins_at: PositionId(1) }])
    == (115, true)
  expect replaced_by([Replacement { ..early, goes_to: ChainId(1) }]) == (106, false)
  expect replaced_by([Replacement { ..early, goes_to: ChainId(2) }]) == (115, true)
}

test "long jobs take more days" {
  expect replaced_by([order(105)], install: 480) == (106, false)
  expect replaced_by([order(105)], install: 481) == (107, false)
  expect replaced_by([order(today)], removal: 1000) == (103, false)
}

test "a removal that just fills its last day doesn't run into the next" {
  expect replaced_by([order(today)], removal: 480) == (101, false)
  expect replaced_by([order(today)], removal: 481) == (102, false)
  expect replaced_by([order(today)], removal: 960) == (102, false)
  expect ids(recommend(gap_with([order(today)]), [candidate(1, 102, removal: 480)])) == [1]
}

test "a removal that can't end by closing time runs into tomorrow" {
  late = gap_with([order(today)], minutes_left: 60)
  candidates = [60, 61, 540, 541].map(removal => candidate(1, none, removal))
  expect recommend(late, candidates).map(donor => donor.replaced_by - day_0) == [101, 102, 102, 103]
}

test "a removal may end just as the workshop closes" {
  twiga = candidate(1, today + 2, removal: 120, install: 90)
  expect ids(recommend(gap_with([order(today)], minutes_left: 120), [twiga])) == [1]
  expect recommend(gap_with([order(today)], minutes_left: 119), [twiga]).is_empty()
}

test "a donor that's out now, or leaves on the day of the installation, isn't recommended" {
  candidates = [candidate(1, 90), candidate(2, today), candidate(3, 106), candidate(4, 107)]
  expect ids(recommend(gap_with([order(105)]), candidates)) == [4]
}

test "donors come by their next trip, and then by the work of removal" {
  candidates = [
    candidate(1, 200, removal: 5),
    candidate(2, 300, removal: 90),
    candidate(3, 300, removal: 30),
    candidate(4, none, removal: 600),
    candidate(0, none),  // the vehicle that has the gap
    Candidate { ..candidate(5, none), part_id: PartId(2) },
  ]
  expect ids(recommend(gap_with([]), candidates)) == [4, 3, 2, 1]
}

expect recommend(gap_with([]), []).is_empty()

// ## Vehicles that are already grounded
// A donor's replacement could be installed by day 106, unless it's a long job.
fn with_gaps(gaps: [(Int, DayNumber?)]) -> Request {
  listed = gaps.map(((id, ready_by)) => FleetGap {
    vehicle_id: VehicleId(id),
    ready_by: ready_by.map(day => day_0 + day),
    needed_spare: none,
  })

  Request { ..gap_with([order(105)]), gaps: listed }
}

fn is_grounded_by(gaps: [(Int, DayNumber?)], install: WorkMinutes = 60) -> Bool {
  recommend(with_gaps(gaps), [candidate(1, none, install: install)])[0].already_grounded
}

test "a donor is grounded by a gap on its vehicle that lasts until its own replacement" {
  expect is_grounded_by([(1, 106)]) and not is_grounded_by([(1, 105)])
  expect is_grounded_by([(1, 107)], install: 481) and not is_grounded_by([(1, 106)], install: 481)
  expect not is_grounded_by([]) and not is_grounded_by([(1, none)])
  expect not is_grounded_by([(0, 200), (2, 200)])
}

test "one gap is enough to ground a donor, whatever its vehicle's others are" {
  other: DayNumber? = each(none, some(today), some(400_000))
  expect is_grounded_by([(1, 106), (1, other)]) and is_grounded_by([(1, other), (1, 106)])
}

test "grounded donors come first, and each group keeps the usual order" {
  candidates = [
    candidate(1, none),
    candidate(2, 200, removal: 5),
    candidate(3, 300, removal: 90),
    candidate(4, 300, removal: 30),
    candidate(5, 300, removal: 30),
    candidate(6, none, removal: 600),
    candidate(7, 300),
  ]
  request = with_gaps([(6, 106), (5, 150), (4, 110), (3, 106), (2, 400), (7, 105)])
  expect ids(recommend(request, candidates)) == [6, 4, 5, 3, 2, 1, 7]
}
