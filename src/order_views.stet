// Shows orders, with where each one's chain now ends, and where its part should go.
import json { Json }
import sql { Row }
import server/db { Page, Tx }
import server/http { SignedIn }
import server/verbs { Verbs }
import ./access { ChainId, OrderId, PartId, PositionId }
import ./board { Board }
import ./calendar { Day }
import ./inputs { Paging }
import ./orders { Order, Status }
import ./positions { Place }

pub fn add_routes(edit router: http.Router<Text>) {
  router.query("GET /orders", list_orders)
  router.query("GET /orders/:id", show_order)
}

pub data OrderView is Json {
  id: OrderId,
  reference: Text,
  part_id: PartId,
  status: Status,
  expected_on: Day,
  names: Place?,
  chain_id: ChainId?,
  reserved_for: ChainId?,
  points_at: Place?,  // where its chain now ends, while the chain is open and the order waits
  goes_to: Place?,    // where its part should be installed, or none to keep it on the shelf
}

data ChainEnd is Row { chain_id: ChainId, id: PositionId }

pub fn views(edit tx: Tx, shown: [Order], board: Board) -> List<OrderView> {
  chain_ids = shown.filter_map(order => order.chain_id)
  ends = tx.all<ChainEnd>("select chain_id, id from position where chain_id = any({chain_ids})")
  places = positions.places(
    edit tx,
    shown.filter_map(order => order.named_position_id)
      + ends.map(end => end.id)
      + shown.filter_map(order => board.destination(order.id)),
  )
  shown.map(order => OrderView {
    id: order.id,
    reference: order.reference,
    part_id: order.part_id,
    status: order.status,
    expected_on: order.expected_on,
    names: order.named_position_id.map(id => places.at(id)),
    chain_id: order.chain_id,
    reserved_for: order.reserved_for,
    points_at: ends
      .first_where(end => order.is_waiting() and end.chain_id == order.chain_id)
      .map(end => places.at(end.id)),
    goes_to: board.destination(order.id).map(id => places.at(id)),
  })
}

pub fn view(edit tx: Tx, id: OrderId) -> OrderView {
  order = orders.find(edit tx, id)
  views(edit tx, [order], Board.load(edit tx, calendar.today()))[0]
}

data Filter is http.Query { status: Status? = none }

fn list_orders(_: SignedIn<Text>, edit tx: Tx, filter: Filter, paging: Paging) -> Page<OrderView> {
  var rows = access.orders()
  if filter.status is some(status) { rows = rows.where("status = {status}") }
  page = tx.page<Order>(rows, "id", paging.page())
  board = Board.load(edit tx, calendar.today())
  Page { items: views(edit tx, page.items, board), next: page.next }
}

fn show_order(_: SignedIn<Text>, edit tx: Tx, id: OrderId) -> OrderView { view(edit tx, id) }

// What a write to an order leaves, so that its reply can be made afresh for each retry.
pub type Changed = http.Noted<db.NoNote, OrderId>

pub fn changed(id: OrderId) -> Changed { http.Noted { note: (), reply: id } }
