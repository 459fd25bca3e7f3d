// The fleet, which managers keep.
import error
import json { Json }
import sql { Row }
import server/db { Page, Tx }
import server/http { Created, SignedIn, Staff }
import server/verbs { Verbs }
import ./access { VehicleId }
import ./inputs { Name, Paging }

pub fn add_routes(edit router: http.Router<Text>) {
  router.read("GET /vehicles", list_vehicles)
  router.change("POST /vehicles", add_vehicle)
  router.change("PATCH /vehicles/:id", change_vehicle)
}

// A vehicle that may not lend, such as one that has been sold, is never recommended as a donor.
data VehicleDetails is Json { name: Name, may_lend: Bool = true }
pub data Vehicle is Json, Row { id: VehicleId, name: Name, may_lend: Bool }

pub fn find(edit tx: Tx, id: VehicleId) -> Vehicle {
  tx.find<Vehicle>(access.vehicles(), id) else fail error.not_found("There's no such vehicle.")
}

pub fn names(edit tx: Tx, ids: [VehicleId]) -> Map<VehicleId, Text> {
  found = tx.all<Vehicle>("select * from vehicle where id = any({ids})")
  Map.of(found, vehicle => (vehicle.id, vehicle.name))
}

fn list_vehicles(_: SignedIn<Text>, paging: Paging) -> Page<Vehicle> {
  db.page<Vehicle>(access.vehicles(), "id", paging.page())
}

fn add_vehicle(_: Staff<Text>, edit tx: Tx, new: VehicleDetails) -> Created<Vehicle> {
  added = tx.execute_one<Vehicle>("""
    insert into vehicle (name, may_lend) values ({new.name}, {new.may_lend})
    on conflict (name) do nothing returning *
    """)
  Created(added else fail error.conflict("Another vehicle has that name.", code: "name_taken"))
}

fn change_vehicle(
  _: Staff<Text>,
  edit tx: Tx,
  id: VehicleId,
  patch: http.Patch<VehicleDetails>,
) -> Vehicle {
  vehicle = find(edit tx, id)
  details = patch.applied_to(VehicleDetails { name: vehicle.name, may_lend: vehicle.may_lend })
  changed = Vehicle { id, name: details.name, may_lend: details.may_lend }
  tx.save(access.vehicles(), vehicle, changed)
  changed
}
