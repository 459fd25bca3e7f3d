// When each vehicle is booked to be out.
import error
import json { Json }
import sql { Row }
import server/db { Page, Tx }
import server/http { Created, SignedIn, Staff }
import server/row
import server/verbs { Verbs }
import ./access { TripId, Trips, VehicleId }
import ./calendar { Day }
import ./inputs { Paging }
import ./vehicles

pub fn add_routes(edit router: http.Router<Text>) {
  router.query("GET /vehicles/:id/trips", list_trips)
  router.change("POST /vehicles/:id/trips", book_trip)
  router.change("DELETE /trips/:id", cancel_trip)
}

pub data Trip is Json, Row { id: TripId, vehicle_id: VehicleId, leaves_on: Day, returns_on: Day }
data NewTrip is Json { leaves_on: Day, returns_on: Day }

pub data DueOut is Row { vehicle_id: VehicleId, due_out_on: Day }

// When each vehicle that has a trip next leaves. For one that's out now, that's when it left.
pub fn due_out(today: Day) -> sql.Rows<DueOut> {
  """
    select vehicle_id, min(leaves_on) as due_out_on from trip
    where returns_on >= {today} group by vehicle_id
    """
}

pub fn not_over(today: Day) -> sql.Rows<Trips> {
  access.trips().where("returns_on >= {today}").read_only()
}

// No other trip can be at risk. The first to have been booked is first.
pub fn of_vehicles_with_gaps(edit tx: Tx, today: Day) -> List<Trip> {
  tx.all<Trip>("""
    select * from {not_over(today)}
    where vehicle_id in (select vehicle_id from position where chain_id is not null) order by id
    """)
}

fn list_trips(_: SignedIn<Text>, edit tx: Tx, id: VehicleId, paging: Paging) -> Page<Trip> {
  vehicle = vehicles.find(edit tx, id)
  rows = not_over(calendar.today()).where("vehicle_id = {vehicle.id}")
  tx.page<Trip>(rows, "leaves_on, id", paging.page())
}

fn book_trip(_: Staff<Text>, edit tx: Tx, id: VehicleId, new: NewTrip) -> Created<Trip> {
  vehicle = vehicles.find(edit tx, id)
  if new.returns_on < new.leaves_on {
    fail error.bad_request("A trip can't return before it leaves.", code: "bad_dates")
  }

  Created(row.required(tx.execute_one<Trip>("""
    insert into trip (vehicle_id, leaves_on, returns_on)
    values ({vehicle.id}, {new.leaves_on}, {new.returns_on}) returning *
    """)))
}

fn cancel_trip(_: Staff<Text>, edit tx: Tx, id: TripId) {
  tx.must_change("delete from trip where id = {id}")
}
