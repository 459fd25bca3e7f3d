// Lists the gaps on the board, each with its order and the day that it will be ready.
import json { Json }
import time { Date }
import server/db { Tx }
import server/http { SignedIn }
import server/verbs { Verbs }
import ./access { ChainId, OrderId, PartId }
import ./board { Board }
import ./calendar { Day }
import ./forecast
import ./orders { Order }
import ./positions { Place }

pub fn add_routes(edit router: http.Router<Text>) { router.query("GET /gaps", list_gaps) }

data Coming is Json {
  id: OrderId,
  reference: Text,
  part_id: PartId,
  status: orders.Status,
  expected_on: Day,
  is_overdue: Bool,
}

fn coming(order: Order, today: Day) -> Coming {
  Order { id, reference, part_id, status, expected_on, .. } = order
  is_overdue = order.stage(today) is :overdue
  Coming { id, reference, part_id, status, expected_on, is_overdue }
}

data GapView is Json {
  chain_id: ChainId,
  at: Place,
  fits: List<PartId>,
  due_out_on: Day?,
  order: Coming?,
  ready_by: Date?,
}

data GapList is Json { items: List<GapView> }
data Filter is http.Query { nothing_on_order: Bool = false }

fn list_gaps(_: SignedIn<Text>, edit tx: Tx, filter: Filter) -> GapList {
  now = calendar.now()
  shown = Board.load(edit tx, now.today)
  places = positions.places(edit tx, shown.gaps.map(gap => gap.id))
  var items = List<GapView>()
  for index, gap in shown.gaps {
    order = shown.matching.supply_of[index].map(at => coming(shown.orders[at], now.today))

    // An overdue order may be lost, so its gap stays on the storekeeper's list.
    is_covered = order is some(directed) and not directed.is_overdue
    if filter.nothing_on_order and is_covered { continue }
    items.push(GapView {
      chain_id: gap.chain_id,
      at: places.at(gap.id),
      fits: gap.fits,
      due_out_on: gap.due_out_on,
      order,
      ready_by: forecast.gap_ready_by(shown, index, now).map(day => Date.from_day_number(day)),
    })
  }

  GapList { items }
}
