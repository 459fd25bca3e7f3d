// Decides which positions can safely lend their part to a gap, and which of them is best.
import time { DayNumber }
import ./access { ChainId, PartId, PositionId, VehicleId }
import ./calendar { Day, Now, WorkMinutes }
import ./orders { Order }
import ./parts { LeadDays }

// An order that could replace a donor's part. Either it's the chain's own, and will follow the gap
// to any donor, or it has no chain, and will join this one at the position that it names.
pub data Replacement {
  order: Order,
  goes_to: ChainId?,      // the chain whose gap it's directed to for now
  joins_at: PositionId?,  // none if it's the chain's own already
}

// A gap anywhere in the fleet, as the forecast sees it.
pub data FleetGap {
  vehicle_id: VehicleId,
  ready_by: DayNumber?,
  needed_spare: PartId?,  // the spare that it's getting, if its vehicle's next trip is in time
}

// The gap that needs a donor, and all that bears on the choice.
pub data Request {
  chain_id: ChainId,
  vehicle_id: VehicleId,
  fits: List<PartId>,
  replacements: List<Replacement>,
  gaps: List<FleetGap>,
  now: Now,
}

// A position that holds a part, on a vehicle that may lend.
pub data Candidate {
  position_id: PositionId,
  vehicle_id: VehicleId,
  part_id: PartId,
  fits: List<PartId>,
  lead_days: LeadDays,  // of the quickest part that fits
  removal_minutes: WorkMinutes,
  install_minutes: WorkMinutes,
  due_out_on: DayNumber?,
  is_on_other_chain: Bool,  // whether another open chain has been through it
}

// A candidate, with what it would mean to borrow from it.
pub data Donor {
  candidate: Candidate,
  replaced_by: Int,        // the day by whose end its replacement could be installed
  needs_order: Bool,       // whether that takes a new order today
  already_grounded: Bool,  // whether its vehicle is waiting for another part until then anyway
}

// Returns the donors for a gap, best first. The numbered rules are those of NOTES.md.
pub fn recommend(request: Request, candidates: [Candidate]) -> List<Donor> {
  // Rule 3, and a vehicle is never advised to lend to itself.
  claim every donor in result {
    candidates.has(donor.candidate)
      and request.fits.has(donor.candidate.part_id)
      and donor.candidate.vehicle_id != request.vehicle_id
  }

  // Rule 8.
  claim every donor in result {
    if donor.candidate.due_out_on is some(due_out_on) { donor.replaced_by < due_out_on }
  }

  // The harm behind rule 8, stated without `replaced_by`: no donor goes out with a hole in it.
  claim every donor in result { is_never_stranded(request, donor) }

  // The first limit on donors in README.md, which rule 9 needs.
  claim every donor in result { not could_miss_new_order(request, donor.candidate) }

  // The second limit on donors.
  claim every donor in result { not could_take_spare(request, donor.candidate) }

  // The rules for `replaced_by` and `needs_order`, which are neither too hopeful nor too cautious.
  claim every donor in result { is_exact(request, donor) }

  // Rule 10's mark.
  claim every donor in result {
    donor.already_grounded == is_waiting_until(request, donor.candidate, donor.replaced_by)
  }

  // Rule 10's order, and the order within each of its groups.
  claim every later in 0..result.size {
    every at in 0..later { may_precede(result[at], result[later]) }
  }

  // The harm behind rule 10, stated without the mark: the first choice loses no day on the road, if
  // any need not.
  claim if any donor in result { loses_no_day(request, donor.candidate) } {
    loses_no_day(request, result[0].candidate)
  }

  // No position that those rules allow is left out, or listed twice.
  claim every candidate in candidates {
    if can_lend(request, candidate) {
      any donor in result { donor.candidate == candidate }
    }
  }

  claim result.size == candidates.count(candidate => can_lend(request, candidate))

  survey = Survey.of(request)
  donors = candidates.filter_map(candidate => {
    donor = survey.assess(request, candidate)
    if survey.objection(request, donor) is none { donor } else { none }
  })

  donors.sorted_by(donor => donor.rank())
}

// Why a position isn't listed. The only other reasons are that it's empty, or that its vehicle may
// not lend, and then it isn't a Candidate.
type Objection = does_not_fit | same_vehicle | due_out_first | may_lose_new_order | may_take_spare

fn Survey.objection(self, request: Request, donor: Donor) -> Objection? {
  proved require describes(self, request) and is_exact(request, donor)
  claim (result is none) == can_lend(request, donor.candidate)

  candidate = donor.candidate
  if not request.fits.has(candidate.part_id) { return :does_not_fit }
  if candidate.vehicle_id == request.vehicle_id { return :same_vehicle }

  // This also covers a vehicle that's out now, and a donor that a slow order hides.
  if candidate.due_out_on is some(day) and day <= donor.replaced_by { return :due_out_first }

  // After the borrowing, a diverted order would fit the chain's gap. A new order would then pass
  // over this chain for another that has been through the donor, and has none.
  if donor.needs_order
      and candidate.is_on_other_chain
      and candidate.kinds().any(kind => @diverted.has(kind)) {
    return :may_lose_new_order
  }

  // Its new gap would be due out with the others on its vehicle, and could get a spare of theirs.
  if candidate.fits.any(part_id => @needed_spares.has((candidate.vehicle_id, part_id))) {
    return :may_take_spare
  }

  none
}

// Works out what borrowing from a candidate would mean, whether or not that's advisable.
fn Survey.assess(self, request: Request, candidate: Candidate) -> Donor {
  proved require describes(self, request)
  claim result.candidate == candidate and is_exact(request, result)
  claim if candidate.due_out_on is some(day) and result.replaced_by < day {
    is_never_stranded(request, result)
  }

  claim result.already_grounded == is_waiting_until(request, candidate, result.replaced_by)

  ordered = candidate.kinds().filter_map(kind => @first_arrival.get(kind)).min()
  prove (ordered is not none) == has_order(request, candidate)
  arrives_on = ordered else (request.now.today.day_number() + candidate.lead_days)
  removed_on = request.now.job_ends_on(candidate.removal_minutes)

  // A part may come late in the day, so its installation is counted from the next morning.
  prove every day: Int {
    can_start_on(request, candidate, day) == (day > max(arrives_on, removed_on))
  }

  prove can_start_on(request, candidate, max(arrives_on, removed_on) + 1)
  replaced_by = calendar.job_ends_on(max(arrives_on, removed_on), candidate.install_minutes)
  Donor {
    candidate,
    replaced_by,
    needs_order: ordered is none,
    already_grounded: @waits_until.get(candidate.vehicle_id) is some(day) and day >= replaced_by,
  }
}

// The lowest is the best: already grounded, then no trip or else the latest, then the least work.
fn Donor.rank(self) -> (Bool, Bool, Int, Int) {
  match @candidate.due_out_on {
    none => (not @already_grounded, false, 0, @candidate.removal_minutes)
    some(day) => (not @already_grounded, true, -day, @candidate.removal_minutes)
  }
}

// ## The survey
// A request's orders and gaps, summed up once so that no candidate has to search through them.
type Survey {
  first_arrival: Map<OrderKind, DayNumber>,  // of the orders that can be counted on
  diverted: Set<OrderKind>,  // coming, but directed to other gaps
  waits_until: Map<VehicleId, DayNumber>,  // the last day that it's known to be waiting for a part
  needed_spares: Set<(VehicleId, PartId)>,
}

// Orders of one kind have the same part and the same `joins_at`, so they suit the same donors.
data OrderKind { part_id: PartId, joins_at: PositionId? }

fn Replacement.kind(self) -> OrderKind {
  OrderKind { part_id: @order.part_id, joins_at: @joins_at }
}

// Returns the kinds of order that could replace its part.
fn Candidate.kinds(self) -> List<OrderKind> {
  claim every kind: OrderKind { result.has(kind) == suits(kind.part_id, kind.joins_at, self) }

  @fits.map(part_id => OrderKind { part_id, joins_at: none })
    + @fits.map(part_id => OrderKind { part_id, joins_at: @position_id })
}

// Returns the day that its part will be here. An overdue one may never come.
fn Replacement.comes_on(self, today: Day) -> DayNumber? {
  match @order.stage(today) {
    :arrived => today.day_number()
    :expected => @order.expected_on.day_number()
    :overdue => none
  }
}

fn Replacement.is_diverted(self, request: Request) -> Bool {
  @goes_to is some(chain_id) and chain_id != request.chain_id
}

fn Survey.of(request: Request) -> Survey {
  claim describes(result, request)

  var first_arrival = Map<OrderKind, DayNumber>(), diverted = Set<OrderKind>()
  for replacement in request.replacements {
    day = replacement.comes_on(request.now.today) else continue
    kind = replacement.kind()
    if replacement.is_diverted(request) {
      diverted.add(kind)
    } else {
      first_arrival[kind] = min(day, first_arrival.get(kind) else day)
    }
  }

  var waits_until = Map<VehicleId, DayNumber>(), needed_spares = Set<(VehicleId, PartId)>()
  for gap in request.gaps {
    if gap.ready_by is some(day) {
      waits_until[gap.vehicle_id] = max(day, waits_until.get(gap.vehicle_id) else day)
    }

    if gap.needed_spare is some(part_id) { needed_spares.add((gap.vehicle_id, part_id)) }
  }

  Survey { first_arrival, diverted, waits_until, needed_spares }
}

spec fn describes(survey: Survey, request: Request) -> Bool {
  are_first_arrivals(survey.first_arrival, request)
    and are_diverted(survey.diverted, request)
    and are_longest_waits(survey.waits_until, request)
    and are_needed(survey.needed_spares, request)
}

spec fn are_first_arrivals(arrivals: Map<OrderKind, DayNumber>, request: Request) -> Bool {
  every kind, day in arrivals {
    any replacement in request.replacements {
      replacement.kind() == kind
        and not replacement.is_diverted(request)
        and replacement.comes_on(request.now.today) == day
    }
  }
    and every replacement in request.replacements {
      if not replacement.is_diverted(request)
          and replacement.comes_on(request.now.today) is some(day) {
        arrivals.get(replacement.kind()) is some(first) and first <= day
      }
    }
}

spec fn are_diverted(diverted: Set<OrderKind>, request: Request) -> Bool {
  every kind: OrderKind {
    diverted.has(kind) == any replacement in request.replacements {
      replacement.kind() == kind and is_going_elsewhere(replacement, request)
    }
  }
}

spec fn are_longest_waits(waits: Map<VehicleId, DayNumber>, request: Request) -> Bool {
  every vehicle_id, day in waits {
    any gap in request.gaps { gap.vehicle_id == vehicle_id and gap.ready_by == day }
  }
    and every gap in request.gaps {
      if gap.ready_by is some(day) { waits.get(gap.vehicle_id) is some(last) and last >= day }
    }
}

spec fn are_needed(spares: Set<(VehicleId, PartId)>, request: Request) -> Bool {
  every vehicle_id: VehicleId {
    every part_id: PartId {
      spares.has((vehicle_id, part_id)) == depends_on_spare(request, vehicle_id, part_id)
    }
  }
}

// ## The rules of NOTES.md, which call none of the code above
spec fn can_lend(request: Request, candidate: Candidate) -> Bool {
  request.fits.has(candidate.part_id)
    and candidate.vehicle_id != request.vehicle_id
    and not could_miss_new_order(request, candidate)
    and not could_take_spare(request, candidate)
    and if candidate.due_out_on is some(leaves_on) {
      can_be_replaced_by(request, candidate, leaves_on - 1)
    }
}

spec fn could_miss_new_order(request: Request, candidate: Candidate) -> Bool {
  not has_order(request, candidate)
    and candidate.is_on_other_chain
    and any replacement in request.replacements {
      suits(replacement.order.part_id, replacement.joins_at, candidate)
        and is_going_elsewhere(replacement, request)
    }
}

spec fn is_overdue(order: Order, request: Request) -> Bool {
  order.status is :on_order and request.now.today > order.expected_on
}

// It isn't overdue, but it's going to another gap.
spec fn is_going_elsewhere(replacement: Replacement, request: Request) -> Bool {
  not is_overdue(replacement.order, request)
    and replacement.goes_to is some(taker)
    and taker != request.chain_id
}

spec fn could_take_spare(request: Request, candidate: Candidate) -> Bool {
  any part_id in candidate.fits { depends_on_spare(request, candidate.vehicle_id, part_id) }
}

spec fn depends_on_spare(request: Request, vehicle_id: VehicleId, part_id: PartId) -> Bool {
  any gap in request.gaps { gap.vehicle_id == vehicle_id and gap.needed_spare == part_id }
}

// `replaced_by` is the first day that's possible, and an order is asked for only if none will do.
spec fn is_exact(request: Request, donor: Donor) -> Bool {
  donor.needs_order == not has_order(request, donor.candidate) and every day: Int {
    can_be_replaced_by(request, donor.candidate, day) == (day >= donor.replaced_by)
  }
}

spec fn can_be_replaced_by(request: Request, candidate: Candidate, day: Int) -> Bool {
  any start: Int {
    can_start_on(request, candidate, start)
      and working_minutes(start, day + 1) >= candidate.install_minutes
  }
}

// By this day's morning, the new part is here and the old one is out.
spec fn can_start_on(request: Request, candidate: Candidate, day: Int) -> Bool {
  has_part_by(request, candidate, day - 1)
    and working_minutes_before(request, day) >= candidate.removal_minutes
}

spec fn has_part_by(request: Request, candidate: Candidate, day: Int) -> Bool {
  if not has_order(request, candidate) { return day >= today_in(request) + candidate.lead_days }
  day >= today_in(request) and any replacement in request.replacements {
    counts(replacement, request, candidate)
      and (replacement.order.status is :delivered
        or replacement.order.expected_on.day_number() <= day)
  }
}

spec fn has_order(request: Request, candidate: Candidate) -> Bool {
  any replacement in request.replacements { counts(replacement, request, candidate) }
}

// An order's part fits the donor, and it isn't waiting for some other position to be emptied.
spec fn suits(part_id: PartId, joins_at: PositionId?, candidate: Candidate) -> Bool {
  candidate.fits.has(part_id) and (joins_at is none or joins_at == candidate.position_id)
}

// An order counts towards a replacement if it suits the donor, it isn't overdue, and it goes to
// this chain's gap or nowhere.
spec fn counts(replacement: Replacement, request: Request, candidate: Candidate) -> Bool {
  suits(replacement.order.part_id, replacement.joins_at, candidate)
    and not is_overdue(replacement.order, request)
    and (replacement.goes_to is none or replacement.goes_to == request.chain_id)
}

// Before the donor leaves, there's time for both jobs, and a part that fits comes in time for the
// second. That's an order that no other gap is waiting for, unless the advice is to place a new
// one.
spec fn is_never_stranded(request: Request, donor: Donor) -> Bool {
  Candidate { fits, lead_days, removal_minutes, install_minutes, due_out_on, .. } = donor.candidate
  leaves_on = due_out_on else return true
  working_minutes_before(request, leaves_on) >= removal_minutes + install_minutes
    and if donor.needs_order {
      working_minutes(today_in(request) + lead_days + 1, leaves_on) >= install_minutes
    } else {
      any replacement in request.replacements {
        fits.has(replacement.order.part_id)
          and not (replacement.joins_at is some(named) and named != donor.candidate.position_id)
          and not (replacement.goes_to is some(taker) and taker != request.chain_id)
          and if replacement.order.status is :delivered {
            working_minutes(today_in(request) + 1, leaves_on) >= install_minutes
          } else {
            not is_overdue(replacement.order, request)
              and working_minutes(replacement.order.expected_on.day_number() + 1, leaves_on)
                >= install_minutes
          }
      }
    }
}

spec fn is_waiting_until(request: Request, candidate: Candidate, day: Int) -> Bool {
  any gap in request.gaps {
    gap.vehicle_id == candidate.vehicle_id and gap.ready_by is some(ready_by) and ready_by >= day
  }
}

// There's time to replace its part by the day that another gap on its vehicle is filled.
spec fn loses_no_day(request: Request, candidate: Candidate) -> Bool {
  any gap in request.gaps {
    gap.vehicle_id == candidate.vehicle_id
      and gap.ready_by is some(day)
      and can_be_replaced_by(request, candidate, day)
  }
}

spec fn today_in(request: Request) -> Int { request.now.today.day_number() }

// From the morning of one day to the morning of another, at eight hours a day.
spec fn working_minutes(from: Int, to: Int) -> Int { (to - from) * 8 * 60 }

// From now to a day's morning. No work is done in hours that have gone, or after closing.
spec fn working_minutes_before(request: Request, day: Int) -> Int {
  min(request.now.minutes_left, 8 * 60) + working_minutes(today_in(request) + 1, day)
}

spec fn may_precede(a: Donor, b: Donor) -> Bool {
  if a.already_grounded != b.already_grounded { return a.already_grounded }
  is_as_handy(a.candidate, b.candidate)
}

spec fn is_as_handy(a: Candidate, b: Candidate) -> Bool {
  if a.due_out_on == b.due_out_on { return a.removal_minutes <= b.removal_minutes }
  a.due_out_on is not some(first) or (b.due_out_on is some(second) and first > second)
}
