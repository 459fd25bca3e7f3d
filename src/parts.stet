// The storekeeper's catalog. A part here is a kind of part, such as one make of fuel pump.
import error
import json { Json }
import sql { Row }
import server/db { Page, Tx }
import server/http { Created, SignedIn }
import server/verbs { Verbs }
import ./access { PartId, Storekeeper }
import ./inputs { Name, Paging }

pub fn add_routes(edit router: http.Router<Text>) {
  router.read("GET /parts", list_parts)
  router.change("POST /parts", add_part)
  router.change("PATCH /parts/:id", change_part)
}

// How long the supplier takes to get a part to the workshop.
pub type LeadDays = Int where 0 <= it <= 1000

data PartDetails is Json { number: Name, name: Name, lead_days: LeadDays }
pub data Part is Json, Row { id: PartId, number: Name, name: Name, lead_days: LeadDays }

pub fn find(edit tx: Tx, id: PartId) -> Part {
  tx.find<Part>(access.parts(), id) else fail error.not_found("There's no such part.")
}

fn list_parts(_: SignedIn<Text>, paging: Paging) -> Page<Part> {
  db.page<Part>(access.parts(), "id", paging.page())
}

fn add_part(_: Storekeeper, edit tx: Tx, new: PartDetails) -> Created<Part> {
  added = tx.execute_one<Part>("""
    insert into part (number, name, lead_days) values ({new.number}, {new.name}, {new.lead_days})
    on conflict (number) do nothing returning *
    """)
  Created(added else fail error.conflict("Another part has that number.", code: "number_taken"))
}

fn change_part(_: Storekeeper, edit tx: Tx, id: PartId, patch: http.Patch<PartDetails>) -> Part {
  part = find(edit tx, id)
  PartDetails { number, name, lead_days } = patch.applied_to(PartDetails {
    number: part.number,
    name: part.name,
    lead_days: part.lead_days,
  })

  changed = Part { id, number, name, lead_days }
  tx.save(access.parts(), part, changed)
  changed
}
