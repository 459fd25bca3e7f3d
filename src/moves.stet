// The rules for moving parts. Only this module can change what a position holds.
import ./access { ChainId, PartId, PositionId }

// A gap carries its chain's id, so that the chain goes wherever the gap does.
pub type Contents = part(PartId) | gap(ChainId)

// A position, as far as these rules care.
pub type Slot {
  pub readonly id: PositionId,
  pub readonly fits: List<PartId>,
  pub readonly holds: Contents,
}
  // A part goes only where it fits.
  claim if @holds is :part(part_id) { @fits.has(part_id) }

pub fn Slot.of(id: PositionId, fits: [PartId], holds: Contents) -> Slot? {
  if holds is :part(part_id) and not fits.has(part_id) { return none }
  Slot { id, fits, holds }
}

pub fn Slot.part(self) -> PartId? {
  if @holds is :part(part_id) { part_id } else { none }
}

pub fn Slot.gap(self) -> ChainId? {
  if @holds is :gap(chain_id) { chain_id } else { none }
}

// Takes out a part that has failed, which leaves the gap of a new chain.
pub fn Slot.vacate(edit self, chain_id: ChainId) {
  proved require @part() is not none  // so that no other chain loses its gap
  claim @holds == :gap(chain_id) and @id == old @id and @fits == old @fits

  @holds = :gap(chain_id)
}

pub type Refusal = not_empty | donor_empty | does_not_fit

// Moves the donor's part into the recipient's gap. Returns that part, and the chain whose gap
// moved.
pub fn borrow(edit donor: Slot, edit recipient: Slot) -> (PartId, ChainId) {
  // It works exactly when the donor has a part that fits the recipient's gap.
  claim succeeds
    == ((old recipient).holds is :gap(_)
      and (old donor).holds is :part(part_id)
      and (old recipient).fits.has(part_id))
  claim if succeeds {
    (old donor).holds == :part(result.0)
      and recipient.holds == :part(result.0)
      and (old recipient).holds == :gap(result.1)
      and donor.holds == :gap(result.1)
  }

  claim if fails { donor == old donor and recipient == old recipient }
  claim donor.id == (old donor).id and donor.fits == (old donor).fits
  claim recipient.id == (old recipient).id and recipient.fits == (old recipient).fits

  // No gap appears or vanishes, and no chain gains or loses an end.
  claim gaps(donor) + gaps(recipient) == gaps(old donor) + gaps(old recipient)
  claim every chain_id: ChainId {
    ends(donor, chain_id) + ends(recipient, chain_id)
      == ends(old donor, chain_id) + ends(old recipient, chain_id)
  }

  chain_id = recipient.gap() else fail Refusal.not_empty
  part_id = donor.part() else fail Refusal.donor_empty
  if not recipient.fits.has(part_id) { fail Refusal.does_not_fit }

  recipient.holds = :part(part_id)
  donor.holds = :gap(chain_id)
  (part_id, chain_id)
}

// Fills the gap with a part from outside the fleet. Returns the chain that this closes.
pub fn Slot.install(edit self, part_id: PartId) -> ChainId {
  claim succeeds == (old @holds is :gap(_) and (old @fits).has(part_id))
  claim if succeeds {
    old @holds == :gap(result) and @holds == :part(part_id)
  } else {
    self == old self
  }

  claim @id == old @id and @fits == old @fits

  chain_id = @gap() else fail Refusal.not_empty
  if not @fits.has(part_id) { fail Refusal.does_not_fit }

  @holds = :part(part_id)
  chain_id
}

spec fn gaps(slot: Slot) -> Int {
  if slot.holds is :gap(_) { 1 } else { 0 }
}

spec fn ends(slot: Slot, chain_id: ChainId) -> Int {
  if slot.holds == :gap(chain_id) { 1 } else { 0 }
}
