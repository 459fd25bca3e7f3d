// The workshop's board: every empty position, and the part that's coming for it.
import sql { Row }
import server/db { Tx }
import ./access { ChainId, OrderId, PartId, PositionId, VehicleId }
import ./calendar { Day, WorkMinutes }
import ./orders { Order }
import ./positions
import ./supply { Need, Supply }
import ./trips

pub data Gap is Row {
  id: PositionId,
  vehicle_id: VehicleId,
  chain_id: ChainId,
  fits: List<PartId>,
  install_minutes: WorkMinutes,
  due_out_on: Day?,
}

pub type Board {
  pub readonly gaps: List<Gap>,
  pub readonly orders: List<Order>,
  pub readonly matching: supply.Matching,
}
  claim @matching.supply_of.size == @gaps.size and @matching.need_of.size == @orders.size

  // A gap's part fits it, and goes to no other.
  claim every at in 0..@gaps.size {
    if @matching.supply_of[at] is some(index) {
      index < @orders.size
        and @gaps[at].fits.has(@orders[index].part_id)
        and @matching.need_of[index] == at
    }
  }

pub fn Board.load(edit tx: Tx, today: Day) -> Board {
  gaps = tx.all<Gap>("""
    select gap.id, gap.vehicle_id, gap.chain_id, gap.fits, gap.install_minutes, next_trip.due_out_on
    from {positions.rows()} gap left join {trips.due_out(today)} next_trip using (vehicle_id)
    where gap.chain_id is not null
    """)
  Board.of(gaps, tx.all<Order>("select * from {orders.waiting()}"), today)
}

// `supply.direct` prefers whatever is listed first, so this decides what's urgent and what's soon.
fn Board.of(empty: [Gap], waiting: [Order], today: Day) -> Board {
  // Every gap and every order is on the board, once.
  claim is_permutation(result.gaps, empty) and is_permutation(result.orders, waiting)

  claim every at in 1..result.gaps.size { is_as_urgent(result.gaps[at - 1], result.gaps[at]) }
  claim every at in 1..result.orders.size {
    is_as_soon(result.orders[at - 1], result.orders[at], today)
  }

  // The harm: no gap waits on an order that may be lost, while one that's coming goes to waste.
  claim every at in 0..result.gaps.size {
    every index in 0..result.orders.size {
      if result.matching.need_of[index] is none
          and result.gaps[at].fits.has(result.orders[index].part_id)
          and not is_overdue(result.orders[index], today) {
        result.matching.supply_of[at] is some(got) and not is_overdue(result.orders[got], today)
      }
    }
  }

  gaps = empty.sorted_by(gap => gap.rank())
  soonest =
    waiting.sorted_by(order => (order.stage(today) is :overdue, order.expected_on, order.id.value))
  matching = supply.direct(
    gaps.map(gap => Need { chain_id: gap.chain_id, fits: Set.of(gap.fits) }),
    soonest.map(order => Supply {
      part_id: order.part_id,
      chain_id: order.owner(),
      stage: order.stage(today),
    }),
  )
  Board { gaps, orders: soonest, matching }
}

// Directs all of the parts afresh, as if an order were reserved for a chain.
pub fn Board.with_reservation(self, id: OrderId, chain_id: ChainId, today: Day) -> Board {
  claim is_permutation(result.gaps, @gaps) and result.orders.size == @orders.size
  claim every order in result.orders {
    if order.id == id { order.reserved_for == chain_id } else { @orders.has(order) }
  }

  waiting = @orders.map(order => Order {
    ..copy order,
    reserved_for: if order.id == id { chain_id } else { order.reserved_for },
  })

  Board.of(@gaps, waiting, today)
}

// The lowest is the most urgent.
fn Gap.rank(self) -> (Bool, Int, Int) {
  match @due_out_on {
    some(day) => (false, day.day_number(), @chain_id.value)
    none => (true, 0, @chain_id.value)
  }
}

// The vehicle that's due out soonest comes first, and then the oldest chain.
spec fn is_as_urgent(a: Gap, b: Gap) -> Bool {
  is_older = a.chain_id.value <= b.chain_id.value
  first = a.due_out_on else return b.due_out_on is none and is_older
  second = b.due_out_on else return true
  first.day_number() < second.day_number()
    or (first.day_number() == second.day_number() and is_older)
}

// The earliest date comes first, and then the oldest order, but overdue orders come last.
spec fn is_as_soon(a: Order, b: Order, today: Day) -> Bool {
  if is_overdue(a, today) != is_overdue(b, today) { return is_overdue(b, today) }
  a.expected_on < b.expected_on or (a.expected_on == b.expected_on and a.id.value <= b.id.value)
}

spec fn is_overdue(order: Order, today: Day) -> Bool {
  order.status is :on_order and today > order.expected_on
}

// Returns the empty position that an order's part should go to, if any gap needs it.
pub fn Board.destination(self, id: OrderId) -> PositionId? {
  index = try @orders.find_where(order => order.id == id)
  @gaps[try @matching.need_of[index]].id
}

// Returns the waiting orders, each with the chain whose gap it's directed to.
pub fn Board.directed_orders(self) -> List<(Order, ChainId?)> {
  List.filled_by(
    @orders.size,
    index => (@orders[index], @matching.need_of[index].map(at => @gaps[at].chain_id)),
  )
}

// Returns the part that's directed to one of the gaps, unless that's its chain's own.
pub fn Board.spare_for(self, at: Size) -> PartId? {
  order = @orders[try @matching.supply_of[at]]
  if order.owner() == @gaps[at].chain_id { none } else { order.part_id }
}
