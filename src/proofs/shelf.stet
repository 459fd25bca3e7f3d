// The terms and lemmas that prove the claims in shelf.stet.
part of supply

spec fn Shelf.is_by_part(self) -> Bool {
  every part_id, of_part in @spares {
    every s in of_part { s < @supplies.size and @supplies[s].part_id == part_id }
  }
}

spec fn Shelf.is_spare(self, s: Int) -> Bool {
  0 <= s < @supplies.size
    and @spares.get(@supplies[s].part_id) is some(of_part)
    and any each in of_part { each == s }
}

spec fn Shelf.is_left_by(self, start: Matching) -> Bool {
  start.need_of.size == @supplies.size and every s in 0..@supplies.size {
    @is_spare(s) == (@supplies[s].has_arrived() and start.need_of[s] is none)
  }
}

// It's a spare of one of these parts.
spec fn Shelf.is_among(self, s: Int, parts: Set<PartId>) -> Bool {
  @is_spare(s) and parts.has(@supplies[s].part_id)
}

spec fn Shelf.takes_only(self, need: Need, parts: Set<PartId>) -> Bool {
  every s in 0..@supplies.size {
    if @is_among(s, need.fits) { @is_among(s, parts) }
  }
}

// It's held by a need that could only change to one of these parts.
spec fn Shelf.is_tied_up(self, s: Int, matching: Matching, parts: Set<PartId>) -> Bool {
  matching.need_of.get(s) is some(some(holder))
    and holder < @needs.size
    and @takes_only(@needs[holder], parts)
}

spec fn Shelf.are_tied_up(self, parts: Set<PartId>, matching: Matching) -> Bool {
  every s in 0..@supplies.size {
    if @is_among(s, parts) { @is_tied_up(s, matching, parts) }
  }
}

// The need keeps what it had, or changes one spare for another that fits. A fixed part stays put.
spec fn Shelf.keeps_or_swaps(
  self,
  n: Int,
  before: Matching,
  after: Matching,
  fixed: Set<PartId>,
) -> Bool {
  after.supply_of.get(n) == before.supply_of.get(n)
    or (before.supply_of.get(n) is some(some(had))
      and @is_spare(had)
      and not @is_among(had, fixed)
      and after.supply_of.get(n) is some(some(got))
      and @needs.get(n) is some(need)
      and @is_among(got, need.fits))
}

// If this need had nothing and a spare that fits was free, it got the first, and no other need
// changed.
spec fn Shelf.takes_first_free(self, at: Int, before: Matching, after: Matching) -> Bool {
  0 <= at < @needs.size
    and is_one_to_one(before, @needs, @supplies)
    and is_one_to_one(after, @needs, @supplies)
    and every s in 0..@supplies.size {
      if before.supply_of[at] is none
          and before.need_of[s] is none
          and @is_among(s, @needs[at].fits)
          and @supplies[s].has_arrived() {
        after.supply_of[at] is some(got)
          and got <= s
          and before.need_of[got] is none
          and every n in 0..@needs.size { n == at or after.supply_of[n] == before.supply_of[n] }
      }
    }
}

// The first needs have had their turn. Any that went without could only use exhausted parts, and
// so could each holder of those.
spec fn Shelf.has_served(
  self,
  count: Int,
  matching: Matching,
  start: Matching,
  exhausted: Set<PartId>,
) -> Bool {
  is_arrangement(matching, start, @needs, @supplies)
    and start.supply_of.size == @needs.size
    and every n in 0..@needs.size {
      (matching.supply_of[n] == start.supply_of[n]
          or (n < count and is_filled(matching, n, @supplies)))
        and if n < count and matching.supply_of[n] is none { @takes_only(@needs[n], exhausted) }
    }
    and @are_tied_up(exhausted, matching)
}

// For each need that another arrangement fills, this one fills a different need: whichever holds
// that spare if it's exhausted, or else the need itself.
proof fn no_arrangement_fills_more(
  shelf: Shelf,
  count: Int,
  matching: Matching,
  start: Matching,
  exhausted: Set<PartId>,
) {
  require 0 <= count <= shelf.needs.size, has_just_own_parts(start, shelf.needs, shelf.supplies)
  require shelf.is_left_by(start), shelf.has_served(count, matching, start, exhausted)
  claim every other: Matching {
    if is_arrangement(other, start, shelf.needs, shelf.supplies) {
      filled(other, count, shelf.supplies) <= filled(matching, count, shelf.supplies)
    }
  } by {
    count_by_pairing(
      count,
      n => is_filled(other, n, shelf.supplies),
      n => is_filled(matching, n, shelf.supplies),
      n => shelf.partner(n, other, matching, exhausted),
    )
  }
}

spec fn Shelf.partner(
  self,
  n: Int,
  other: Matching,
  matching: Matching,
  exhausted: Set<PartId>,
) -> Int {
  some(some(s)) = other.supply_of.get(n) else return n
  if @is_among(s, exhausted) and matching.need_of.get(s) is some(some(holder)) { holder } else { n }
}

proof fn count_by_pairing(
  count: Int,
  few: fn(Int) -> Bool,
  many: fn(Int) -> Bool,
  partner: fn(Int) -> Int,
) {
  require every n in 0..count {
    if few(n) { 0 <= partner(n) < count and many(partner(n)) }
  }

  require every a in 0..count {
    every b in 0..a {
      if few(a) and few(b) { partner(a) != partner(b) }
    }
  }

  claim range_list(0, count).count(few) <= range_list(0, count).count(many)

  spec xs = range_list(0, count).filter(few)
  spec keys = range_list(0, count).filter(many)
  prove every x in xs { 0 <= x < count and few(x) }
  prove every n in 0..count {
    if many(n) { keys.has(n) }
  }

  pigeonhole(xs, partner, keys)
}

// If taking turns fills this need too, a spare was free for it, so nothing was rearranged.
proof fn keeps_turns(shelf: Shelf, at: Int, before: Matching, after: Matching, start: Matching) {
  spec needs = shelf.needs
  spec supplies = shelf.supplies

  require has_just_own_parts(start, needs, supplies), shelf.is_left_by(start)
  require shelf.takes_first_free(at, before, after)
  require is_arrangement(before, start, needs, supplies),
    is_arrangement(after, start, needs, supplies)
  require every n in 0..needs.size {
    before.supply_of[n] == start.supply_of[n] or (n < at and is_filled(before, n, supplies))
  }

  require every n in 0..at {
    is_filled(after, n, supplies) == is_filled(before, n, supplies)
  }

  require identical(after, before) or before.supply_of[at] is none
  require after.supply_of[at] is none or is_filled(after, at, supplies)
  require after.supply_of[at] is not none or after.supply_of == before.supply_of
  require moves_only_if_needed(before, start, at, needs, supplies)

  claim moves_only_if_needed(after, start, at + 1, needs, supplies)

  prove every plain: Matching {
    if is_arrangement(plain, start, needs, supplies)
        and takes_spares_in_turn(plain, needs, supplies)
        and every n in 0..at + 1 {
          is_filled(plain, n, supplies) == is_filled(after, n, supplies)
        } {
      every n in 0..at + 1 {
        if is_filled(plain, n, supplies) { after.supply_of.get(n) == plain.supply_of.get(n) }
      }
    }
  } by {
    prove every n in 0..at {
      is_filled(plain, n, supplies) == is_filled(before, n, supplies)
    }

    prove every n in 0..at {
      if is_filled(plain, n, supplies) { before.supply_of.get(n) == plain.supply_of.get(n) }
    }

    if before.supply_of[at] is none
        and is_filled(plain, at, supplies)
        and plain.supply_of[at] is some(s) {
      prove before.need_of[s] is none
      prove shelf.is_among(s, needs[at].fits)
      if after.supply_of[at] is some(got) {
        prove got <= s and before.need_of[got] is none
        prove tier(supplies[got], needs[at]) == 2 and tier(supplies[s], needs[at]) == 2
        prove is_in_turn(plain, at, got, needs, supplies)
      }
    }
  }
}

proof fn fill_alike(a: Matching, b: Matching, most: Int, supplies: [Supply]) {
  require every n in 0..most { is_filled(a, n, supplies) == is_filled(b, n, supplies) }
  claim every count in 0..=most { filled(a, count, supplies) == filled(b, count, supplies) }
}

// Each need that could have a delivered part of its own has one, and no need has anything else.
spec fn has_just_own_parts(matching: Matching, needs: [Need], supplies: [Supply]) -> Bool {
  is_one_to_one(matching, needs, supplies) and every n in 0..needs.size {
    if matching.supply_of[n] is some(s) {
      supplies[s].has_arrived() and is_own(supplies[s], needs[n])
    } else {
      every s in 0..supplies.size {
        if supplies[s].has_arrived() and is_own(supplies[s], needs[n]) {
          matching.need_of[s] is not none
        }
      }
    }
  }
}

// If this need has nothing, every delivered part that fits it went to a need with more right to it.
spec fn is_only_outranked(n: Int, matching: Matching, needs: [Need], supplies: [Supply]) -> Bool {
  0 <= n < needs.size and is_one_to_one(matching, needs, supplies) and every s in 0..supplies.size {
    if matching.supply_of[n] is none
        and supplies[s].has_arrived()
        and needs[n].fits.has(supplies[s].part_id) {
      matching.need_of[s] is some(taker) and (taker < n or tier(supplies[s], needs[taker]) == 1)
    }
  }
}
