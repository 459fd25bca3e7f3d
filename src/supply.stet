// Decides which gap each ordered part goes to. Nothing of this is stored, so it can't go stale.
import ./access { ChainId, PartId }
import ./orders { Stage }

part shelf, proofs/shelf

// An open chain's empty position.
pub data Need { chain_id: ChainId, fits: Set<PartId> }

// The part of an order that's neither installed nor canceled.
pub data Supply { part_id: PartId, chain_id: ChainId?, stage: Stage }

fn Supply.has_arrived(self) -> Bool { @stage is :arrived }

// In each round, every need that has nothing yet takes the first free supply that the round offers.
data Round { stage: Stage, only_own: Bool }

fn Round.offers(self, supply: Supply, need: Need) -> Bool {
  supply.stage == @stage
    and (supply.chain_id == need.chain_id or not @only_own)
    and need.fits.has(supply.part_id)
}

// Who has what, by the indexes of the needs and the supplies.
pub data Matching { supply_of: List<Size?>, need_of: List<Size?> }

// The two lists agree, so no supply goes to two needs, and no need gets two supplies.
spec fn is_one_to_one(matching: Matching, needs: [Need], supplies: [Supply]) -> Bool {
  matching.supply_of.size == needs.size
    and matching.need_of.size == supplies.size
    and every n in 0..needs.size {
      if matching.supply_of[n] is some(s) { s < supplies.size and matching.need_of[s] == n }
    }
    and every s in 0..supplies.size {
      if matching.need_of[s] is some(n) { n < needs.size and matching.supply_of[n] == s }
    }
}

fn Matching.play(edit self, round: Round, needs: [Need], supplies: [Supply]) {
  proved require is_one_to_one(self, needs, supplies)
  claim is_one_to_one(self, needs, supplies)
  claim every n in 0..needs.size {
    if (old @supply_of)[n] is some(s) { @supply_of[n] == s }
  }

  claim every s in 0..supplies.size {
    @need_of[s] == (old @need_of)[s]
      or ((old @need_of)[s] is none
        and @need_of[s] is some(n)
        and round.offers(supplies[s], needs[n]))
  }

  claim every n in 0..needs.size {
    every s in 0..supplies.size {
      if @supply_of[n] is none and @need_of[s] is none { not round.offers(supplies[s], needs[n]) }
    }
  }

  // Needs choose in their order, and each takes the first that it's offered.
  claim every n in 0..needs.size {
    every s in 0..supplies.size {
      if (old @supply_of)[n] is none
          and (old @need_of)[s] is none
          and round.offers(supplies[s], needs[n]) {
        (@supply_of[n] is some(got) and got <= s) or (@need_of[s] is some(taker) and taker < n)
      }
    }
  }

  for at, need in needs {
    if @supply_of[at] is not none { continue }
    found = first_offer(round, need, supplies, @need_of) else continue
    @give(found, at)
  }
}

fn first_offer(round: Round, need: Need, supplies: [Supply], need_of: [Size?]) -> Size? {
  require need_of.size == supplies.size
  claim if result is some(s) {
    s < supplies.size and need_of[s] is none and round.offers(supplies[s], need)
  } else {
    every s in 0..supplies.size {
      need_of[s] is not none or not round.offers(supplies[s], need)
    }
  }

  claim if result is some(first) {
    every s in 0..first {
      need_of[s] is not none or not round.offers(supplies[s], need)
    }
  }

  for at, supply in supplies {
    if need_of[at] is none and round.offers(supply, need) { return at }
  }

  none
}

// Gives a free supply to a need, and frees any that it had.
fn Matching.give(edit self, supply: Size, need: Size) {
  if @supply_of[need] is some(had) { @need_of[had] = none }
  @supply_of[need] = supply
  @need_of[supply] = need
}

// List the most urgent needs first, and the supplies that are due soonest.
pub fn direct(needs: [Need], supplies: [Supply]) -> Matching {
  claim is_one_to_one(result, needs, supplies)

  // A part goes only where it fits.
  claim every n in 0..needs.size {
    if result.supply_of[n] is some(s) { needs[n].fits.has(supplies[s].part_id) }
  }

  // While a part that fits it is left over, a gap gets one that's at least as sure to come.
  claim every n in 0..needs.size {
    every s in 0..supplies.size {
      if result.need_of[s] is none and needs[n].fits.has(supplies[s].part_id) {
        result.supply_of[n] is some(got)
          and (supplies[got].has_arrived() or not supplies[s].has_arrived())
          and (supplies[got].stage is not :overdue or supplies[s].stage is :overdue)
      }
    }
  }

  // A gap whose own order fits gets a part: one that's here, or else one that was ordered for it.
  // Only an overdue order gives way to a spare that's still expected.
  claim if ends_once(needs) {
    every n in 0..needs.size {
      every s in 0..supplies.size {
        if is_own(supplies[s], needs[n]) {
          result.supply_of[n] is some(got) and match supplies[s].stage {
            :arrived => supplies[got].has_arrived() and is_own(supplies[got], needs[n])
            :expected => supplies[got].has_arrived() or is_own(supplies[got], needs[n])
            :overdue => supplies[got].stage is not :overdue or is_own(supplies[got], needs[n])
          }
        }
      }
    }
  }

  // Which gap gets which part: one that fits is passed over only if the gap has a better one, or
  // another gap has more right to it. The next two claims say how delivered spares are shared out.
  claim every n in 0..needs.size {
    every s in 0..supplies.size {
      if needs[n].fits.has(supplies[s].part_id) {
        is_in_turn(result, n, s, needs, supplies)
          or (tier(supplies[s], needs[n]) == 2 and is_filled(result, n, supplies))
      }
    }
  }

  claim fills_the_most(result, result, needs.size, needs, supplies)
  claim moves_only_if_needed(result, result, needs.size, needs, supplies)

  var matching = Matching {
    supply_of: List.filled(needs.size, none),
    need_of: List.filled(supplies.size, none),
  }

  matching.play(Round { stage: :arrived, only_own: true }, needs, supplies)

  // A spare on the shelf gets a vehicle moving sooner than waiting for its own order would.
  matching.share_shelf(needs, supplies)
  spec shared = matching
  matching.play(Round { stage: :expected, only_own: true }, needs, supplies)
  matching.play(Round { stage: :expected, only_own: false }, needs, supplies)

  // An overdue order may never come, so it's only for a gap that could get nothing else.
  matching.play(Round { stage: :overdue, only_own: true }, needs, supplies)
  matching.play(Round { stage: :overdue, only_own: false }, needs, supplies)
  proof fill_alike(matching, shared, needs.size, supplies)
  matching
}

// The need has this supply or a better one, or else a need with more right to the supply has it.
spec fn is_in_turn(matching: Matching, n: Int, s: Int, needs: [Need], supplies: [Supply]) -> Bool {
  if not (is_one_to_one(matching, needs, supplies)
      and 0 <= n < needs.size
      and 0 <= s < supplies.size) {
    return false
  }

  offered = tier(supplies[s], needs[n])
  (matching.supply_of[n] is some(got) and (tier(supplies[got], needs[n]), got) <= (offered, s))
    or (matching.need_of[s] is some(taker)
      and (tier(supplies[s], needs[taker]), taker) < (offered, n))
}

// The harm: no vehicle stays grounded that the shelf could serve. However many of the most urgent
// needs are counted, no other arrangement fills more of them.
spec fn fills_the_most(
  matching: Matching,
  base: Matching,
  most: Int,
  needs: [Need],
  supplies: [Supply],
) -> Bool {
  every other: Matching {
    if is_arrangement(other, base, needs, supplies) {
      every count in 0..=most {
        filled(other, count, supplies) <= filled(matching, count, supplies)
      }
    }
  }
}

// If the same needs would be filled by each taking the first free spare in turn, that's what they
// get.
spec fn moves_only_if_needed(
  matching: Matching,
  base: Matching,
  count: Int,
  needs: [Need],
  supplies: [Supply],
) -> Bool {
  every plain: Matching {
    if is_arrangement(plain, base, needs, supplies)
        and takes_spares_in_turn(plain, needs, supplies)
        and every n in 0..count {
          is_filled(plain, n, supplies) == is_filled(matching, n, supplies)
        } {
      every n in 0..count {
        if is_filled(plain, n, supplies) { matching.supply_of.get(n) == plain.supply_of.get(n) }
      }
    }
  }
}

spec fn takes_spares_in_turn(matching: Matching, needs: [Need], supplies: [Supply]) -> Bool {
  every n in 0..needs.size {
    every s in 0..supplies.size {
      if needs[n].fits.has(supplies[s].part_id) and tier(supplies[s], needs[n]) == 2 {
        is_in_turn(matching, n, s, needs, supplies)
      }
    }
  }
}

// Each part goes to at most one need that it fits, and a need keeps any delivered part of its own
// that it has in `base`.
spec fn is_arrangement(
  matching: Matching,
  base: Matching,
  needs: [Need],
  supplies: [Supply],
) -> Bool {
  is_one_to_one(matching, needs, supplies)
    and is_one_to_one(base, needs, supplies)
    and every n in 0..needs.size {
      if matching.supply_of[n] is some(s) { needs[n].fits.has(supplies[s].part_id) }
    }
    and every n in 0..needs.size {
      if base.supply_of[n] is some(s) and tier(supplies[s], needs[n]) == 1 {
        matching.supply_of[n] == s
      }
    }
}

// It gets a part from the shelf.
spec fn is_filled(matching: Matching, n: Int, supplies: [Supply]) -> Bool {
  matching.supply_of.get(n) is some(some(s)) and s < supplies.size and supplies[s].has_arrived()
}

spec fn filled(matching: Matching, count: Int, supplies: [Supply]) -> Int {
  range_list(0, count).count(n => is_filled(matching, n, supplies))
}

// The lowest is the best: delivered parts, then those that are still expected, and then overdue
// ones. Of each kind, a gap's own comes before a spare.
spec fn tier(supply: Supply, need: Need) -> Int {
  match (supply.stage, supply.chain_id == need.chain_id) {
    (:arrived, true) => 1
    (:arrived, false) => 2
    (:expected, true) => 3
    (:expected, false) => 4
    (:overdue, true) => 5
    (:overdue, false) => 6
  }
}

spec fn is_own(supply: Supply, need: Need) -> Bool {
  supply.chain_id == need.chain_id and need.fits.has(supply.part_id)
}

// No chain is listed twice.
spec fn ends_once(needs: [Need]) -> Bool {
  every a in 0..needs.size {
    every b in 0..needs.size { a == b or needs[a].chain_id != needs[b].chain_id }
  }
}
