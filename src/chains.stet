// The mechanics' log. A chain begins when a part fails, and follows the gap that it leaves.
import error
import json { Json }
import sql { Row }
import server/db { Page, Tx }
import server/http { Created, SignedIn }
import server/row
import server/verbs { Verbs }
import ./access { ChainId, Mechanic, PartId, PositionId }
import ./parts { Paging }
import ./positions { Place }

pub fn add_routes(edit router: http.Router<Text>) {
  router.read("GET /chains", list_chains)
  router.query("GET /chains/:id", show_chain)
  router.change("POST /failures", log_failure)
}

// Directing parts looks at all of them at once.
const max_open_chains = 2000

data Chain is Json, Row {
  id: ChainId,
  origin_id: PositionId,
  failed_part_id: PartId,
  note: Text,
  logged_by: Int,
  logged_at: Moment,
}

// A chain from end to end.
pub data Trail is Json {
  id: ChainId,
  starts_at: Place,
  failed_part_id: PartId,
  note: Text,
  logged_by: Int,
  logged_at: Moment,
  ends_at: Place,
}

pub fn trail(edit tx: Tx, id: ChainId) -> Trail {
  chain = tx.find<Chain>(access.chains(), id) else fail error.not_found("There's no such chain.")
  end_id = chain.origin_id
  places = positions.places(edit tx, [chain.origin_id])
  Trail {
    id,
    starts_at: places.at(chain.origin_id),
    failed_part_id: chain.failed_part_id,
    note: chain.note,
    logged_by: chain.logged_by,
    logged_at: chain.logged_at,
    ends_at: places.at(end_id),
  }
}

fn list_chains(_: SignedIn<Text>, paging: Paging) -> Page<Chain> {
  db.page<Chain>(access.chains(), "id desc", paging.page())
}

fn show_chain(_: SignedIn<Text>, edit tx: Tx, id: ChainId) -> Trail { trail(edit tx, id) }

type Note = Text where it.char_count() <= 1000
data NewFailure is Json { position_id: PositionId, note: Note = "" }

fn log_failure(mechanic: Mechanic, edit tx: Tx, new: NewFailure) -> Created<Trail> {
  var slot = positions.find(edit tx, new.position_id).slot()
  failed_part_id =
    slot.part() else fail error.conflict("That position is already empty.", code: "already_empty")
  open_chains =
    row.required(tx.one<Int>("select count(*) from position where chain_id is not null"))
  if open_chains >= max_open_chains {
    fail error.conflict("There are as many open chains as there may be.", code: "over_quota")
  }

  chain_id = row.required(tx.execute_one<ChainId>("""
    insert into chain (origin_id, failed_part_id, note, logged_by)
    values ({slot.id}, {failed_part_id}, {new.note}, {mechanic.id}) returning id
    """))
  slot.vacate(chain_id)
  positions.save(edit tx, slot)
  Created(trail(edit tx, chain_id))
}
