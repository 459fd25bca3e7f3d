// The storekeeper's catalog. A part here is a kind of part, such as one make of fuel pump.
import error
import json { Json }
import sql { Row }
import server/db { Tx }
import server/http { Created }
import server/verbs { Verbs }
import ./access { PartId, Storekeeper }

pub fn add_routes(edit router: http.Router<Text>) { router.change("POST /parts", add_part) }

pub type Name = Text
  where it.char_count() <= 100 and not it.is_blank(), "must be 1 to 100 characters, and not blank"

// How long the supplier takes to get a part to the workshop.
pub type LeadDays = Int where 0 <= it <= 1000

data Part is Json, Row { id: PartId, number: Text, name: Text, lead_days: LeadDays }
data NewPart is Json { number: Name, name: Name, lead_days: LeadDays }

fn add_part(_: Storekeeper, edit tx: Tx, new: NewPart) -> Created<Part> {
  added = tx.execute_one<Part>("""
    insert into part (number, name, lead_days) values ({new.number}, {new.name}, {new.lead_days})
    on conflict (number) do nothing returning *
    """)
  Created(added else fail error.conflict("Another part has that number.", code: "number_taken"))
}
