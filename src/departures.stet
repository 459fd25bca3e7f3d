// The trips that aren't over, and whether each one's vehicle will be ready for it.
import json { Json }
import server/db { Page, Tx }
import server/http { SignedIn }
import server/verbs { Verbs }
import ./access { ChainId, TripId, VehicleId }
import ./board { Board }
import ./calendar { Day }
import ./forecast { Forecast, Outlook }
import ./inputs { Paging }
import ./trips { Trip }
import ./vehicles

pub fn add_routes(edit router: http.Router<Text>) {
  router.query("GET /departures", list_departures)
}

data Departure is Json {
  id: TripId,
  vehicle_id: VehicleId,
  vehicle: Text,
  leaves_on: Day,
  returns_on: Day,
  late_chain_ids: List<ChainId>,
  outlook: Outlook,
}

data Filter is http.Query { at_risk: Bool = false }

fn list_departures(
  _: SignedIn<Text>,
  edit tx: Tx,
  filter: Filter,
  paging: Paging,
) -> Page<Departure> {
  now = calendar.now()
  expected = Forecast.of(Board.load(edit tx, now.today), now)
  var rows = trips.not_over(now.today)
  if filter.at_risk {
    ids = trips.of_vehicles_with_gaps(edit tx, now.today)
      .filter(trip => expected.outlook(trip) is :at_risk)
      .map(trip => trip.id)
    rows = rows.where("id = any({ids})")
  }

  page = tx.page<Trip>(rows, "leaves_on, id", paging.page())
  names = vehicles.names(edit tx, page.items.map(trip => trip.vehicle_id))
  items = page.items.map(trip => Departure {
    id: trip.id,
    vehicle_id: trip.vehicle_id,
    vehicle: names[trip.vehicle_id],
    leaves_on: trip.leaves_on,
    returns_on: trip.returns_on,
    late_chain_ids: expected.late_chains(trip),
    outlook: expected.outlook(trip),
  })

  Page { items, next: page.next }
}
