// Gathers the facts for advice.stet, and shows its recommendations.
import json { Json }
import sql { Row }
import time { Date }
import server/db { Tx }
import server/http { SignedIn }
import server/verbs { Verbs }
import ./access { ChainId, PartId, PositionId, VehicleId }
import ./advice { Candidate, FleetGap, Replacement }
import ./board { Board }
import ./calendar { Day, Now, WorkMinutes }
import ./chains
import ./forecast { Forecast }
import ./parts { LeadDays }
import ./positions { Place }
import ./trips

pub fn add_routes(edit router: http.Router<Text>) {
  router.query("GET /chains/:id/donors", list_donors)
}

data Holder is Row {
  id: PositionId,
  vehicle_id: VehicleId,
  part_id: PartId,
  fits: List<PartId>,
  lead_days: LeadDays?,
  removal_minutes: WorkMinutes,
  install_minutes: WorkMinutes,
  due_out_on: Day?,
}

// Returns the positions that any other open chain has moved on from.
fn passed_by_others(edit tx: Tx, chain_id: ChainId) -> Set<PositionId> {
  Set.of(tx.all<PositionId>("""
    select distinct recipient_id from borrowing
    where chain_id in (select chain_id from position where chain_id <> {chain_id})
    """))
}

// Returns the positions that hold one of these parts, on vehicles that may lend.
fn candidates(edit tx: Tx, chain_id: ChainId, part_ids: [PartId], today: Day) -> List<Candidate> {
  passed = passed_by_others(edit tx, chain_id)
  holders = tx.all<Holder>("""
    select holder.*, next_trip.due_out_on,
      (select min(lead_days) from fit join part on part.id = fit.part_id where fit.position_id = holder.id) as lead_days
    from {positions.rows()} holder
      join vehicle on vehicle.id = holder.vehicle_id
      left join {trips.due_out(today)} next_trip using (vehicle_id)
    where holder.part_id = any({part_ids}) and vehicle.may_lend
    order by holder.id
    """)
  holders.map(holder => Candidate {
    position_id: holder.id,
    vehicle_id: holder.vehicle_id,
    part_id: holder.part_id,
    fits: holder.fits,
    lead_days: holder.lead_days else panic("the part that it holds fits it"),
    removal_minutes: holder.removal_minutes,
    install_minutes: holder.install_minutes,
    due_out_on: holder.due_out_on.map(day => day.day_number()),
    is_on_other_chain: passed.has(holder.id),
  })
}

// Returns the chain's own orders, and those that are waiting to join a chain at some position.
fn replacements(board: Board, chain_id: ChainId) -> List<Replacement> {
  var found = List<Replacement>()
  for (order, goes_to) in take board.directed_orders() {
    joins_at = if order.owner() is none { order.named_position_id } else { none }
    if order.owner() == chain_id or joins_at is not none {
      found.push(Replacement { order, goes_to, joins_at })
    }
  }

  found
}

fn fleet_gaps(expected: Forecast, now: Now) -> List<FleetGap> {
  List.filled_by(expected.board.gaps.size, at => FleetGap {
    vehicle_id: expected.board.gaps[at].vehicle_id,
    ready_by: forecast.gap_ready_by(expected.board, at, now),
    needed_spare: expected.needed_spare(at),
  })
}

data DonorView is Json {
  at: Place,
  part_id: PartId,
  removal_minutes: Int,
  due_out_on: Date?,
  replaced_by: Date,
  needs_order: Bool,
  already_grounded: Bool,
}

data DonorList is Json { items: List<DonorView> }

type Limit = Int where 1 <= it <= 100
data Wanted is http.Query { limit: Limit = 100 }

fn list_donors(_: SignedIn<Text>, edit tx: Tx, id: ChainId, wanted: Wanted) -> DonorList {
  chain = chains.find(edit tx, id)
  gap = chain.gap(edit tx)
  now = calendar.now()
  expected = Forecast.of(Board.load(edit tx, now.today), now)
  request = advice.Request {
    chain_id: chain.id,
    vehicle_id: gap.vehicle_id,
    fits: gap.fits,
    replacements: replacements(expected.board, chain.id),
    gaps: fleet_gaps(expected, now),
    now,
  }

  donors = advice.recommend(request, candidates(edit tx, chain.id, gap.fits, now.today))
  best = donors.first_items(wanted.limit)
  places = positions.places(edit tx, best.map(donor => donor.candidate.position_id))
  DonorList {
    items: best.map(donor => DonorView {
      at: places.at(donor.candidate.position_id),
      part_id: donor.candidate.part_id,
      removal_minutes: donor.candidate.removal_minutes,
      due_out_on: donor.candidate.due_out_on.map(day => Date.from_day_number(day)),
      replaced_by: Date.from_day_number(donor.replaced_by),
      needs_order: donor.needs_order,
      already_grounded: donor.already_grounded,
    }),
  }
}
