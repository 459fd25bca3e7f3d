// A position is a place on one vehicle that takes one part, such as Simba's fuel pump. Each lists
// the parts that fit it, since no two safari conversions are quite alike.
import error
import json { Json }
import sql { Row }
import server/db { Page, Tx }
import server/http { Created, SignedIn, Staff }
import server/row
import server/verbs { Verbs }
import ./access { ChainId, PartId, PositionId, VehicleId }
import ./calendar { WorkMinutes }
import ./inputs { Name, Paging }
import ./moves { Slot }
import ./parts
import ./vehicles

pub fn add_routes(edit router: http.Router<Text>) {
  router.query("GET /vehicles/:id/positions", list_positions)
  router.change("POST /vehicles/:id/positions", add_position)
  router.change("PATCH /positions/:id", change_position)
}

// A search for donors may have to look at all of them.
const max_positions = 20_000

type Fits = List<PartId> where 1 <= it.size <= 20, "must list 1 to 20 parts"

pub data Position is Json, Row {
  id: PositionId,
  vehicle_id: VehicleId,
  name: Name,
  part_id: PartId?,
  chain_id: ChainId?,  // the chain that ends here, if the position is empty
  fits: Fits,
  removal_minutes: WorkMinutes,
  install_minutes: WorkMinutes,
}

pub fn Position.slot(self) -> Slot {
  holds: moves.Contents = match (@part_id, @chain_id) {
    (some(part_id), none) => :part(part_id)
    (none, some(chain_id)) => :gap(chain_id)
    else => panic("the constraint part_or_gap allows only one of them")
  }

  Slot.of(@id, @fits, holds) else panic("the constraint part_fits keeps out other parts")
}

pub fn save(edit tx: Tx, slot: Slot) {
  (part_id, chain_id) = (slot.part(), slot.gap())
  tx.must_change(
    "update position set part_id = {part_id}, chain_id = {chain_id} where id = {slot.id}"
  )
}

// A position, in the words that tell someone where to walk.
pub data Place is Json, Row {
  position_id: PositionId,
  position: Text,
  vehicle_id: VehicleId,
  vehicle: Text,
}

pub type Places { by_id: Map<PositionId, Place> }

pub fn places(edit tx: Tx, ids: [PositionId]) -> Places {
  found = tx.all<Place>("""
    select position.id as position_id, position.name as position, vehicle_id, vehicle.name as vehicle
    from position join vehicle on vehicle.id = position.vehicle_id
    where position.id = any({ids})
    """)
  Places { by_id: Map.of(found, place => (place.position_id, place)) }
}

pub fn Places.at(self, id: PositionId) -> Place {
  @by_id.get(id) else panic("its id was passed to `places`, and positions are never deleted")
}

pub fn rows() -> sql.Rows<Position> {
  """
    select position.*,
      array(select fit.part_id from fit where fit.position_id = position.id order by 1) as fits
    from position
    """
}

pub fn find(edit tx: Tx, id: PositionId) -> Position {
  tx.find<Position>(rows(), id) else fail error.not_found("There's no such position.")
}

fn list_positions(_: SignedIn<Text>, edit tx: Tx, id: VehicleId, paging: Paging) -> Page<Position> {
  vehicle = vehicles.find(edit tx, id)
  tx.page<Position>(rows().where("vehicle_id = {vehicle.id}"), "id", paging.page())
}

// Replaces a position's list of the parts that fit it, which has to include the one that it holds.
fn set_fits(edit tx: Tx, id: PositionId, fits: Fits, held: PartId?) {
  if held is some(installed) and not fits.has(installed) {
    fail error.conflict("`fits` has to list the part that's installed.", code: "does_not_fit")
  }

  known = tx.all<PartId>("select id from part where id = any({fits})")
  if not fits.all(part_id => known.has(part_id)) { fail error.not_found("There's no such part.") }

  tx.execute("delete from fit where position_id = {id}")
  tx.execute("insert into fit (position_id, part_id) select {id}, unnest({known}::bigint[])")
}

data NewPosition is Json {
  name: Name,
  part_id: PartId,
  fits: Fits,
  removal_minutes: WorkMinutes,
  install_minutes: WorkMinutes,
}

fn add_position(_: Staff<Text>, edit tx: Tx, id: VehicleId, new: NewPosition) -> Created<Position> {
  (vehicle, part) = (vehicles.find(edit tx, id), parts.find(edit tx, new.part_id))
  if row.required(tx.one<Int>("select count(*) from position")) >= max_positions {
    fail error.conflict("The fleet has as many positions as it may.", code: "over_quota")
  }

  position_id = tx.execute_one<PositionId>("""
    insert into position (vehicle_id, name, part_id, removal_minutes, install_minutes)
    values ({vehicle.id}, {new.name}, {part.id}, {new.removal_minutes}, {new.install_minutes})
    on conflict (vehicle_id, name) do nothing returning id
    """)
    else fail error.conflict("The vehicle has a position of that name.", code: "name_taken")
  set_fits(edit tx, position_id, new.fits, part.id)
  Created(find(edit tx, position_id))
}

// What a position holds isn't here, since only the mechanics' log changes that.
data PositionDetails is Json {
  name: Name,
  fits: Fits,
  removal_minutes: WorkMinutes,
  install_minutes: WorkMinutes,
}

fn change_position(
  _: Staff<Text>,
  edit tx: Tx,
  id: PositionId,
  patch: http.Patch<PositionDetails>,
) -> Position {
  Position { name, part_id, fits, removal_minutes, install_minutes, .. } = find(edit tx, id)
  new = patch.applied_to(PositionDetails { name, fits, removal_minutes, install_minutes })
  tx.must_change("""
    update position set name = {new.name}, removal_minutes = {new.removal_minutes},
      install_minutes = {new.install_minutes}
    where id = {id}
    """)
  set_fits(edit tx, id, new.fits, part_id)
  find(edit tx, id)
}
