// Decides which positions can safely lend their part to a gap, and which of them is best.
import time { DayNumber }
import ./access { ChainId, PartId, PositionId, VehicleId }
import ./calendar { Day, Now, WorkMinutes }
import ./orders { Order }
import ./parts { LeadDays }

// An order that could replace a donor's part. Either it's the chain's own, and will follow the gap
// to any donor, or it has no chain, and will join this one at the position that it names.
pub data Replacement {
  order: Order,
  goes_to: ChainId?,      // the chain whose gap it's directed to for now
  joins_at: PositionId?,  // none if it's the chain's own already
}

// A gap anywhere in the fleet, as the forecast sees it.
pub data FleetGap {
  vehicle_id: VehicleId,
  ready_by: DayNumber?,
  needed_spare: PartId?,  // the spare that it's getting, if its vehicle's next trip is in time
}

pub data Request {
  chain_id: ChainId,
  vehicle_id: VehicleId,
  fits: List<PartId>,
  replacements: List<Replacement>,
  gaps: List<FleetGap>,
  now: Now,
}

pub data Candidate {
  position_id: PositionId,
  vehicle_id: VehicleId,
  part_id: PartId,
  fits: List<PartId>,
  lead_days: LeadDays,  // of the quickest part that fits
  removal_minutes: WorkMinutes,
  install_minutes: WorkMinutes,
  due_out_on: DayNumber?,
  is_on_other_chain: Bool,  // whether another open chain has been through it
}

pub data Donor {
  candidate: Candidate,
  replaced_by: Int,        // the day by whose end its replacement could be installed
  needs_order: Bool,       // whether that takes a new order today
  already_grounded: Bool,  // whether its vehicle is waiting for another part until then anyway
}

// Returns the day that an order's part will be here. An overdue one may never come.
fn Replacement.comes_on(self, today: Day) -> DayNumber? {
  match @order.stage(today) {
    :arrived => today.day_number()
    :expected => @order.expected_on.day_number()
    :overdue => none
  }
}

fn Replacement.is_diverted(self, request: Request) -> Bool {
  @goes_to is some(chain_id) and chain_id != request.chain_id
}

// Returns the day that it can be counted on. A diverted one may be installed in that other gap.
fn Replacement.available_on(self, request: Request) -> DayNumber? {
  if @is_diverted(request) { none } else { @comes_on(request.now.today) }
}

// Orders of one kind have the same part and the same `joins_at`, so they suit the same donors.
data OrderKind { part_id: PartId, joins_at: PositionId? }

fn Replacement.kind(self) -> OrderKind {
  OrderKind { part_id: @order.part_id, joins_at: @joins_at }
}

// Returns the kinds of order that could replace its part.
fn Candidate.kinds(self) -> List<OrderKind> {
  claim every kind: OrderKind { result.has(kind) == suits(kind.part_id, kind.joins_at, self) }

  @fits.map(part_id => OrderKind { part_id, joins_at: none })
    + @fits.map(part_id => OrderKind { part_id, joins_at: @position_id })
}

// For each kind of order that can be counted on, the day that the first of them will be here.
type Arrivals = Map<OrderKind, DayNumber>

spec fn are_first_arrivals(request: Request, arrivals: Arrivals) -> Bool {
  every kind, day in arrivals {
    any replacement in request.replacements {
      replacement.kind() == kind and replacement.available_on(request) == day
    }
  }
    and every replacement in request.replacements {
      if replacement.available_on(request) is some(day) {
        arrivals.get(replacement.kind()) is some(first) and first <= day
      }
    }
}

fn first_arrivals(request: Request) -> Arrivals {
  claim are_first_arrivals(request, result)

  var arrivals = Map<OrderKind, DayNumber>()
  for replacement in request.replacements {
    day = replacement.available_on(request) else continue
    arrivals[replacement.kind()] = min(day, arrivals.get(replacement.kind()) else day)
  }

  arrivals
}

// The kinds of order that are coming, but are directed to other gaps.
type Diverted = Set<OrderKind>

fn diverted_kinds(request: Request) -> Diverted {
  claim every kind: OrderKind {
    result.has(kind) == any replacement in request.replacements {
      replacement.kind() == kind and is_going_elsewhere(replacement, request)
    }
  }

  var diverted = Set<OrderKind>()
  for replacement in request.replacements {
    if replacement.is_diverted(request) and replacement.comes_on(request.now.today) is not none {
      diverted.add(replacement.kind())
    }
  }

  diverted
}

// For each vehicle, the last day that it's known to be waiting for a part.
type Waits = Map<VehicleId, DayNumber>

spec fn are_longest_waits(request: Request, waits: Waits) -> Bool {
  every vehicle_id, day in waits {
    any gap in request.gaps { gap.vehicle_id == vehicle_id and gap.ready_by == day }
  }
    and every gap in request.gaps {
      if gap.ready_by is some(day) { waits.get(gap.vehicle_id) is some(last) and last >= day }
    }
}

fn longest_waits(request: Request) -> Waits {
  claim are_longest_waits(request, result)

  var waits = Map<VehicleId, DayNumber>()
  for gap in request.gaps {
    day = gap.ready_by else continue
    waits[gap.vehicle_id] = max(day, waits.get(gap.vehicle_id) else day)
  }

  waits
}

// The spares that are going to each vehicle whose next trip is in time.
type NeededSpares = Set<(VehicleId, PartId)>

fn needed_spares(request: Request) -> NeededSpares {
  claim every vehicle_id: VehicleId {
    every part_id: PartId {
      result.has((vehicle_id, part_id)) == depends_on_spare(request, vehicle_id, part_id)
    }
  }

  var needed = Set<(VehicleId, PartId)>()
  for gap in request.gaps {
    if gap.needed_spare is some(part_id) { needed.add((gap.vehicle_id, part_id)) }
  }

  needed
}

// A part may come late in the day, so its installation is counted from the next morning.
fn assess(request: Request, arrivals: Arrivals, waits: Waits, candidate: Candidate) -> Donor {
  proved require are_first_arrivals(request, arrivals) and are_longest_waits(request, waits)
  claim result.candidate == candidate and is_exact(request, result)
  claim if result.is_suitable(request) { is_never_stranded(request, result) }
  claim result.already_grounded == is_waiting_until(request, candidate, result.replaced_by)

  ordered = candidate.kinds().filter_map(kind => arrivals.get(kind)).min()
  arrives_on = ordered else (request.now.today.day_number() + candidate.lead_days)
  removed_on = request.now.job_ends_on(candidate.removal_minutes)
  can_start_after = max(arrives_on, removed_on)
  prove can_start_on(request, candidate, can_start_after + 1)
  replaced_by = calendar.job_ends_on(after: can_start_after, minutes: candidate.install_minutes)
  Donor {
    candidate,
    replaced_by,
    needs_order: ordered is none,
    already_grounded: waits.get(candidate.vehicle_id) is some(until) and until >= replaced_by,
  }
}

fn Donor.is_suitable(self, request: Request) -> Bool {
  request.fits.has(@candidate.part_id)
    and @candidate.vehicle_id != request.vehicle_id
    and (@candidate.due_out_on is not some(due_out_on) or @replaced_by < due_out_on)
}

// After the borrowing, a diverted order would fit the chain's gap. A new order would then pass over
// this chain for another that has been through the donor, and has none.
fn Donor.may_lose_new_order(self, diverted: Diverted) -> Bool {
  @needs_order
    and @candidate.is_on_other_chain
    and @candidate.kinds().any(kind => diverted.has(kind))
}

// Its new gap would be due out with the others on its vehicle, and could get a spare of theirs.
fn Donor.may_take_spare(self, needed: NeededSpares) -> Bool {
  @candidate.fits.any(part_id => needed.has((@candidate.vehicle_id, part_id)))
}

// The lowest is the best: already grounded, then no trip or else the latest, then the least work.
fn Donor.rank(self) -> (Bool, Bool, Int, Int) {
  match @candidate.due_out_on {
    none => (not @already_grounded, false, 0, @candidate.removal_minutes)
    some(day) => (not @already_grounded, true, -day, @candidate.removal_minutes)
  }
}

// Returns the donors for a gap, best first.
pub fn recommend(request: Request, candidates: [Candidate]) -> List<Donor> {
  claim every donor in result {
    candidates.has(donor.candidate)
      and request.fits.has(donor.candidate.part_id)
      and donor.candidate.vehicle_id != request.vehicle_id
  }

  claim every donor in result {
    if donor.candidate.due_out_on is some(due_out_on) { donor.replaced_by < due_out_on }
  }

  // The harm, stated without `assess`: no donor is left to go out with a hole in it.
  claim every donor in result { is_never_stranded(request, donor) }

  // No donor could lose its new order to another chain, or take a spare that its trip depends on.
  claim every donor in result { not could_miss_new_order(request, donor.candidate) }
  claim every donor in result { not could_take_spare(request, donor.candidate) }

  // With or without a trip, a donor's advice is neither too hopeful nor too cautious.
  claim every donor in result { is_exact(request, donor) }

  claim every donor in result {
    donor.already_grounded == is_waiting_until(request, donor.candidate, donor.replaced_by)
  }

  claim every later in 0..result.size {
    every at in 0..later {
      result[at].already_grounded or not result[later].already_grounded
    }
  }

  // The harm, stated without the mark: the first choice loses no day on the road, if any need not.
  claim if any donor in result { loses_no_day(request, donor.candidate) } {
    loses_no_day(request, result[0].candidate)
  }

  // No suitable donor is left out or listed twice, and they're in order.
  claim every candidate in candidates {
    if can_lend(request, candidate) {
      any donor in result { donor.candidate == candidate }
    }
  }

  claim result.size == candidates.count(candidate => can_lend(request, candidate))
  claim every at in 1..result.size { may_precede(result[at - 1], result[at]) }

  arrivals = first_arrivals(request)
  diverted = diverted_kinds(request)
  waits = longest_waits(request)
  needed = needed_spares(request)
  donors = candidates.map(candidate => assess(request, arrivals, waits, candidate))
  prove every donor in donors {
    donor.may_lose_new_order(diverted) == could_miss_new_order(request, donor.candidate)
      and donor.may_take_spare(needed) == could_take_spare(request, donor.candidate)
  }

  prove every at in 0..donors.size {
    can_lend(request, candidates[at])
      == (donors[at].is_suitable(request)
        and not donors[at].may_lose_new_order(diverted)
        and not donors[at].may_take_spare(needed))
  }

  donors
    .filter(donor => {
      donor.is_suitable(request)
        and not donor.may_lose_new_order(diverted)
        and not donor.may_take_spare(needed)
    })
    .sorted_by(donor => donor.rank())
}

// ## The rules of NOTES.md, which call none of the code above
spec fn can_lend(request: Request, candidate: Candidate) -> Bool {
  request.fits.has(candidate.part_id)
    and candidate.vehicle_id != request.vehicle_id
    and not could_miss_new_order(request, candidate)
    and not could_take_spare(request, candidate)
    and if candidate.due_out_on is some(leaves_on) {
      can_be_replaced_by(request, candidate, leaves_on - 1)
    }
}

spec fn could_miss_new_order(request: Request, candidate: Candidate) -> Bool {
  not has_order(request, candidate)
    and candidate.is_on_other_chain
    and any replacement in request.replacements {
      suits(replacement.order.part_id, replacement.joins_at, candidate)
        and is_going_elsewhere(replacement, request)
    }
}

spec fn is_overdue(order: Order, request: Request) -> Bool {
  order.status is :on_order and request.now.today > order.expected_on
}

// It isn't overdue, but it's going to another gap.
spec fn is_going_elsewhere(replacement: Replacement, request: Request) -> Bool {
  not is_overdue(replacement.order, request)
    and replacement.goes_to is some(taker)
    and taker != request.chain_id
}

spec fn could_take_spare(request: Request, candidate: Candidate) -> Bool {
  any part_id in candidate.fits { depends_on_spare(request, candidate.vehicle_id, part_id) }
}

spec fn depends_on_spare(request: Request, vehicle_id: VehicleId, part_id: PartId) -> Bool {
  any gap in request.gaps { gap.vehicle_id == vehicle_id and gap.needed_spare == part_id }
}

// `replaced_by` is the first day that's possible, and an order is asked for only if none will do.
spec fn is_exact(request: Request, donor: Donor) -> Bool {
  donor.needs_order == not has_order(request, donor.candidate) and every day: Int {
    can_be_replaced_by(request, donor.candidate, day) == (day >= donor.replaced_by)
  }
}

spec fn can_be_replaced_by(request: Request, candidate: Candidate, day: Int) -> Bool {
  any start: Int {
    can_start_on(request, candidate, start)
      and working_minutes(start, day + 1) >= candidate.install_minutes
  }
}

// By this day's morning, the new part is here and the old one is out.
spec fn can_start_on(request: Request, candidate: Candidate, day: Int) -> Bool {
  has_part_by(request, candidate, day - 1)
    and working_minutes_before(request, day) >= candidate.removal_minutes
}

spec fn has_part_by(request: Request, candidate: Candidate, day: Int) -> Bool {
  if not has_order(request, candidate) { return day >= today_in(request) + candidate.lead_days }
  day >= today_in(request) and any replacement in request.replacements {
    counts(replacement, request, candidate)
      and (replacement.order.status is :delivered
        or replacement.order.expected_on.day_number() <= day)
  }
}

spec fn has_order(request: Request, candidate: Candidate) -> Bool {
  any replacement in request.replacements { counts(replacement, request, candidate) }
}

// An order's part fits the donor, and it isn't waiting for some other position to be emptied.
spec fn suits(part_id: PartId, joins_at: PositionId?, candidate: Candidate) -> Bool {
  candidate.fits.has(part_id) and (joins_at is none or joins_at == candidate.position_id)
}

// An order counts towards a replacement if it suits the donor, it isn't overdue, and it goes to
// this chain's gap or nowhere.
spec fn counts(replacement: Replacement, request: Request, candidate: Candidate) -> Bool {
  suits(replacement.order.part_id, replacement.joins_at, candidate)
    and not is_overdue(replacement.order, request)
    and (replacement.goes_to is none or replacement.goes_to == request.chain_id)
}

// Before the donor leaves, there's time for both jobs, and a part that fits comes in time for the
// second. That's an order that no other gap is waiting for, unless the advice is to place a new
// one.
spec fn is_never_stranded(request: Request, donor: Donor) -> Bool {
  Candidate { fits, lead_days, removal_minutes, install_minutes, due_out_on, .. } = donor.candidate
  leaves_on = due_out_on else return true
  working_minutes_before(request, leaves_on) >= removal_minutes + install_minutes
    and if donor.needs_order {
      working_minutes(today_in(request) + lead_days + 1, leaves_on) >= install_minutes
    } else {
      any replacement in request.replacements {
        fits.has(replacement.order.part_id)
          and not (replacement.joins_at is some(named) and named != donor.candidate.position_id)
          and not (replacement.goes_to is some(taker) and taker != request.chain_id)
          and if replacement.order.status is :delivered {
            working_minutes(today_in(request) + 1, leaves_on) >= install_minutes
          } else {
            not is_overdue(replacement.order, request)
              and working_minutes(replacement.order.expected_on.day_number() + 1, leaves_on)
                >= install_minutes
          }
      }
    }
}

spec fn is_waiting_until(request: Request, candidate: Candidate, day: Int) -> Bool {
  any gap in request.gaps {
    gap.vehicle_id == candidate.vehicle_id and gap.ready_by is some(ready_by) and ready_by >= day
  }
}

// There's time to replace its part by the day that another gap on its vehicle is filled.
spec fn loses_no_day(request: Request, candidate: Candidate) -> Bool {
  any gap in request.gaps {
    gap.vehicle_id == candidate.vehicle_id
      and gap.ready_by is some(day)
      and can_be_replaced_by(request, candidate, day)
  }
}

spec fn today_in(request: Request) -> Int { request.now.today.day_number() }

// From the morning of one day to the morning of another, at eight hours a day.
spec fn working_minutes(from: Int, to: Int) -> Int { (to - from) * 8 * 60 }

// From now to a day's morning. No work is done in hours that have gone, or after closing.
spec fn working_minutes_before(request: Request, day: Int) -> Int {
  min(request.now.minutes_left, 8 * 60) + working_minutes(today_in(request) + 1, day)
}

spec fn may_precede(a: Donor, b: Donor) -> Bool {
  if a.already_grounded != b.already_grounded { return a.already_grounded }
  is_as_handy(a.candidate, b.candidate)
}

spec fn is_as_handy(a: Candidate, b: Candidate) -> Bool {
  if a.due_out_on == b.due_out_on { return a.removal_minutes <= b.removal_minutes }
  a.due_out_on is not some(first) or (b.due_out_on is some(second) and first > second)
}
