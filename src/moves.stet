// The rules for moving parts. Only this module can change what a position holds.
import ./access { ChainId, PartId, PositionId }

// A gap carries its chain's id, so that the chain goes wherever the gap does.
pub type Contents = part(PartId) | gap(ChainId)

// A position, as far as these rules care.
pub type Slot {
  pub readonly id: PositionId,
  pub readonly fits: List<PartId>,
  pub readonly holds: Contents,
}
  // A part goes only where it fits.
  claim if @holds is :part(part_id) { @fits.has(part_id) }

pub fn Slot.of(id: PositionId, fits: [PartId], holds: Contents) -> Slot? {
  if holds is :part(part_id) and not fits.has(part_id) { return none }
  Slot { id, fits, holds }
}

pub fn Slot.part(self) -> PartId? {
  if @holds is :part(part_id) { part_id } else { none }
}

pub fn Slot.gap(self) -> ChainId? {
  if @holds is :gap(chain_id) { chain_id } else { none }
}

// Takes out a part that has failed, which leaves the gap of a new chain.
pub fn Slot.vacate(edit self, chain_id: ChainId) {
  proved require @part() is not none  // so that no other chain loses its gap
  claim @holds == :gap(chain_id) and @id == old @id and @fits == old @fits

  @holds = :gap(chain_id)
}
