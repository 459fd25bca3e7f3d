// The mechanics' log. A chain begins when a part fails, and follows the gap that it leaves.
import error
import json { Json }
import sql { Row }
import server/db { Page, Tx }
import server/http { Created, SignedIn }
import server/row
import server/verbs { Verbs }
import ./access { ChainId, Mechanic, OrderId, PartId, PositionId }
import ./inputs { Paging }
import ./moves
import ./order_chains
import ./orders { Order }
import ./positions { Place, Position }

pub fn add_routes(edit router: http.Router<Text>) {
  router.read("GET /chains", list_chains)
  router.query("GET /chains/:id", show_chain)
  router.change("POST /failures", log_failure)
  router.change("POST /borrowings", log_borrowing)
  router.change("POST /repairs", log_repair)

  // This has the same limit as the other routes that change an order, in main.stet.
  router.with(http.Options { cpu: 2s }, group => {
    group.change("POST /installations", log_installation)
  })
}

// Directing parts looks at all of them at once.
const max_open_chains = 2000

// A chain is shown whole.
const max_chain_length = 1000

pub data Chain is Json, Row {
  id: ChainId,
  origin_id: PositionId,
  failed_part_id: PartId,
  note: Text,
  logged_by: Int,
  logged_at: Moment,
}

pub fn find(edit tx: Tx, id: ChainId) -> Chain {
  tx.find<Chain>(access.chains(), id) else fail error.not_found("There's no such chain.")
}

// Returns the empty position where it ends.
pub fn Chain.gap(self, edit tx: Tx) -> Position {
  tx.one<Position>("select * from {positions.rows().where("chain_id = {@id}")}")
    else fail error.conflict("That chain is closed.", code: "closed")
}

data Borrowing is Row {
  part_id: PartId,
  donor_id: PositionId,
  recipient_id: PositionId,
  logged_by: Int,
  logged_at: Moment,
}

pub data Link is Json { part_id: PartId, from: Place, to: Place, logged_by: Int, logged_at: Moment }

pub data Installation is Json, Row {
  part_id: PartId,
  order_id: OrderId?,
  logged_by: Int,
  logged_at: Moment,
}

// A chain from end to end.
pub data Trail is Json {
  id: ChainId,
  starts_at: Place,
  failed_part_id: PartId,
  note: Text,
  logged_by: Int,
  logged_at: Moment,
  borrowings: List<Link>,
  ends_at: Place,
  closed_by: Installation?,  // none while the chain is open
}

fn trail(edit tx: Tx, id: ChainId) -> Trail {
  chain = find(edit tx, id)
  borrowings = tx.all<Borrowing>("select * from borrowing where chain_id = {id} order by id")
  end_id = borrowings.last()?.donor_id else chain.origin_id
  places = positions.places(edit tx, borrowings.map(each => each.donor_id) + [chain.origin_id])
  Trail {
    id,
    starts_at: places.at(chain.origin_id),
    failed_part_id: chain.failed_part_id,
    note: chain.note,
    logged_by: chain.logged_by,
    logged_at: chain.logged_at,
    borrowings: borrowings.map(borrowing => Link {
      part_id: borrowing.part_id,
      from: places.at(borrowing.donor_id),
      to: places.at(borrowing.recipient_id),
      logged_by: borrowing.logged_by,
      logged_at: borrowing.logged_at,
    }),
    ends_at: places.at(end_id),
    closed_by: tx.one<Installation>("select * from installation where chain_id = {id}"),
  }
}

fn list_chains(_: SignedIn<Text>, paging: Paging) -> Page<Chain> {
  db.page<Chain>(access.chains(), "id desc", paging.page())
}

fn show_chain(_: SignedIn<Text>, edit tx: Tx, id: ChainId) -> Trail { trail(edit tx, id) }

type Note = Text where it.char_count() <= 1000
data NewFailure is Json { position_id: PositionId, note: Note = "" }

fn log_failure(mechanic: Mechanic, edit tx: Tx, new: NewFailure) -> Created<Trail> {
  var slot = positions.find(edit tx, new.position_id).slot()
  failed_part_id =
    slot.part() else fail error.conflict("That position is already empty.", code: "already_empty")
  open_chains =
    row.required(tx.one<Int>("select count(*) from position where chain_id is not null"))
  if open_chains >= max_open_chains {
    fail error.conflict("There are as many open chains as there may be.", code: "over_quota")
  }

  chain_id = row.required(tx.execute_one<ChainId>("""
    insert into chain (origin_id, failed_part_id, note, logged_by)
    values ({slot.id}, {failed_part_id}, {new.note}, {mechanic.id}) returning id
    """))
  slot.vacate(chain_id)
  positions.save(edit tx, slot)
  order_chains.attach_early_orders(edit tx, slot.id, chain_id)
  Created(trail(edit tx, chain_id))
}

fn error_for(reason: moves.Refusal) -> error.Error {
  match reason {
    :not_empty => error.conflict("That position isn't empty.", code: "not_empty")
    :donor_empty => error.conflict("The donor's position is empty.", code: "donor_empty")
    :does_not_fit => error.conflict("That part doesn't fit there.", code: "does_not_fit")
  }
}

data NewBorrowing is Json { from_position_id: PositionId, to_position_id: PositionId }

fn log_borrowing(mechanic: Mechanic, edit tx: Tx, new: NewBorrowing) -> Created<Trail> {
  var donor = positions.find(edit tx, new.from_position_id).slot()
  var recipient = positions.find(edit tx, new.to_position_id).slot()
  (part_id, chain_id) = moves.borrow(edit donor, edit recipient) catch e { fail error_for(e) }
  length = row.required(tx.one<Int>("select count(*) from borrowing where chain_id = {chain_id}"))
  if length >= max_chain_length {
    fail error.conflict("That chain is as long as one may be.", code: "over_quota")
  }

  // The recipient goes first, since the database never lets two positions hold one gap.
  positions.save(edit tx, recipient)
  positions.save(edit tx, donor)
  tx.execute("""
    insert into borrowing (chain_id, part_id, donor_id, recipient_id, logged_by)
    values ({chain_id}, {part_id}, {donor.id}, {recipient.id}, {mechanic.id})
    """)
  order_chains.attach_early_orders(edit tx, donor.id, chain_id)
  Created(trail(edit tx, chain_id))
}

// Puts a part from outside the fleet into an empty position, which closes the chain that ends
// there.
fn close(
  edit tx: Tx,
  mechanic: Mechanic,
  position_id: PositionId,
  part_id: PartId,
  order_id: OrderId?,
) -> Trail {
  var slot = positions.find(edit tx, position_id).slot()
  chain_id = slot.install(part_id) catch e { fail error_for(e) }
  positions.save(edit tx, slot)
  tx.execute("""
    insert into installation (chain_id, position_id, part_id, order_id, logged_by)
    values ({chain_id}, {position_id}, {part_id}, {order_id}, {mechanic.id})
    """)
  orders.end_reservations_for(edit tx, chain_id)
  trail(edit tx, chain_id)
}

// The mechanic says where the part went, since the gap may have moved since they were directed.
data NewInstallation is Json { order_id: OrderId, position_id: PositionId }

fn log_installation(mechanic: Mechanic, edit tx: Tx, new: NewInstallation) -> Created<Trail> {
  order = orders.find(edit tx, new.order_id)
  if order.status is not :delivered {
    fail error.conflict("That order's part isn't on the shelf.", code: "wrong_status")
  }

  tx.save(access.orders(), order, Order { ..copy order, status: :installed, reserved_for: none })
  Created(close(edit tx, mechanic, new.position_id, order.part_id, order.id))
}

// For a part that came from no order, such as the failed one once it's mended.
data NewRepair is Json { position_id: PositionId, part_id: PartId }

fn log_repair(mechanic: Mechanic, edit tx: Tx, new: NewRepair) -> Created<Trail> {
  Created(close(edit tx, mechanic, new.position_id, new.part_id, order_id: none))
}
