// The workshop's board: every empty position, and the part that's coming for it.
import json { Json }
import sql { Row }
import server/db { Tx }
import server/http { SignedIn }
import server/verbs { Verbs }
import ./access { ChainId, OrderId, PartId, PositionId }
import ./calendar { Day }
import ./orders { Order }
import ./positions { Place }
import ./supply { Need, Supply }
import ./trips

pub fn add_routes(edit router: http.Router<Text>) { router.query("GET /gaps", list_gaps) }

data Gap is Row { id: PositionId, chain_id: ChainId, fits: List<PartId>, due_out_on: Day? }

pub type Board { gaps: List<Gap>, orders: List<Order>, matching: supply.Matching }

pub fn board(edit tx: Tx, today: Day) -> Board {
  gaps = tx.all<Gap>("""
    select gap.id, gap.chain_id, gap.fits, next_trip.due_out_on
    from {positions.rows()} gap left join {trips.due_out(today)} next_trip using (vehicle_id)
    where gap.chain_id is not null
    order by next_trip.due_out_on nulls last, gap.chain_id
    """)
  waiting = tx.all<Order>("select * from {orders.waiting()}")
    .sorted_by(order => (order.is_overdue(today), order.expected_on, order.id.value))
  matching = supply.direct(
    gaps.map(gap => Need { chain_id: gap.chain_id, fits: Set.of(gap.fits) }),
    waiting.map(order => Supply {
      part_id: order.part_id,
      chain_id: order.chain_id,
      has_arrived: order.status is :delivered,
    }),
  )
  Board { gaps, orders: waiting, matching }
}

// Returns the empty position that an order's part should go to, if any gap needs it.
pub fn Board.destination(self, id: OrderId) -> PositionId? {
  index = try @orders.find_where(order => order.id == id)
  @gaps[try @matching.need_of[index]].id
}

data Coming is Json {
  id: OrderId,
  reference: Text,
  part_id: PartId,
  status: orders.Status,
  expected_on: Day,
  is_overdue: Bool,
}

fn coming(order: Order, today: Day) -> Coming {
  Order { id, reference, part_id, status, expected_on, .. } = order
  Coming { id, reference, part_id, status, expected_on, is_overdue: order.is_overdue(today) }
}

data GapView is Json {
  chain_id: ChainId,
  at: Place,
  fits: List<PartId>,
  due_out_on: Day?,
  order: Coming?,
}

data GapList is Json { items: List<GapView> }
data Filter is http.Query { nothing_on_order: Bool = false }

fn list_gaps(_: SignedIn<Text>, edit tx: Tx, filter: Filter) -> GapList {
  today = calendar.today()
  shown = board(edit tx, today)
  places = positions.places(edit tx, shown.gaps.map(gap => gap.id))
  var items = List<GapView>()
  for index, gap in shown.gaps {
    order = shown.matching.supply_of[index].map(at => coming(shown.orders[at], today))
    if filter.nothing_on_order and order is not none { continue }
    items.push(GapView {
      chain_id: gap.chain_id,
      at: places.at(gap.id),
      fits: gap.fits,
      due_out_on: gap.due_out_on,
      order,
    })
  }

  GapList { items }
}
