// Shares out the spares on the shelf, so that they fill as many gaps as they can.
part of supply

type Shelf {
  needs: [Need],
  supplies: [Supply],
  spares: Map<PartId, List<Size>>,  // the delivered supplies that no need has as its own
}

fn Shelf.of(matching: Matching, needs: [Need], supplies: [Supply]) -> Shelf {
  from needs, supplies
  proved require matching.need_of.size == supplies.size
  claim identical(result.needs, needs) and result.supplies == supplies
  claim result.is_by_part() and result.is_left_by(matching)

  var spares = Map<PartId, List<Size>>()
  for at, supply in supplies {
    invariant every s in 0..supplies.size {
      Shelf { needs, supplies, spares }.is_spare(s)
        == (s < at and supplies[s].has_arrived() and matching.need_of[s] is none)
    }

    if supply.has_arrived() and matching.need_of[at] is none {
      spares.get_or_insert(supply.part_id, []).push(at)
    }
  }

  Shelf { needs, supplies, spares }
}

fn Matching.share_shelf(edit self, needs: [Need], supplies: [Supply]) {
  proved require has_just_own_parts(self, needs, supplies)
  claim is_arrangement(self, old self, needs, supplies)
  claim every n in 0..needs.size { @supply_of[n] is none or is_filled(self, n, supplies) }
  claim every n in 0..needs.size { is_only_outranked(n, self, needs, supplies) }
  claim fills_the_most(self, old self, needs.size, needs, supplies)
  claim moves_only_if_needed(self, old self, needs.size, needs, supplies)

  spec start = self
  shelf = Shelf.of(self, needs, supplies)
  var exhausted = Set<PartId>()
  for at in 0..needs.size {
    invariant shelf.has_served(at, self, start, exhausted)
    invariant every n in 0..at { is_only_outranked(n, self, needs, supplies) }

    // A later turn may change which spare an earlier need has, but never whether it has one.
    invariant fills_the_most(self, start, at, needs, supplies)
      and moves_only_if_needed(self, start, at, needs, supplies)

    spec before = self
    shelf.serve(at, edit self, edit exhausted)
    prove shelf.has_served(at + 1, self, start, exhausted)
    proof fill_alike(self, before, at, supplies)
    proof no_arrangement_fills_more(shelf, at + 1, self, start, exhausted)
    proof keeps_turns(shelf, at, before, self, start)
  }
}

// A need that has nothing takes the first free spare that fits, or else one that can be freed. A
// part that couldn't be freed once never can be, so it's exhausted, and no later search tries it.
fn Shelf.serve(self, at: Size, edit matching: Matching, edit exhausted: Set<PartId>) {
  proved require at < @needs.size and @is_by_part() and is_one_to_one(matching, @needs, @supplies)
  proved require @are_tied_up(exhausted, matching)
  proved require every s in 0..@supplies.size {
    if @supplies[s].has_arrived() and matching.need_of[s] is none { @is_spare(s) }
  }

  claim is_one_to_one(matching, @needs, @supplies)
  claim @are_tied_up(exhausted, matching)
  claim every part_id in old exhausted { exhausted.has(part_id) }
  claim every n in 0..@needs.size {
    n == at or @keeps_or_swaps(n, old matching, matching, old exhausted)
  }

  claim if (old matching).supply_of[at] is not none {
    identical(matching, old matching)
  } else if matching.supply_of[at] is some(got) {
    @is_among(got, @needs[at].fits)
  } else {
    identical(matching, old matching) and @takes_only(@needs[at], exhausted)
  }

  claim @takes_first_free(at, old matching, matching)

  if matching.supply_of[at] is not none { return }
  on_shelf = Round { stage: :arrived, only_own: false }
  if first_offer(on_shelf, @needs[at], @supplies, matching.need_of) is some(free) {
    return matching.give(free, at)
  }

  var tried = copy exhausted
  match @free_spare_for(@needs[at], edit matching, edit tried) {
    some(freed) => matching.give(freed, at)
    none => exhausted = tried
  }
}

// Returns a free spare that fits. To free one, its holder changes to another, which may have to be
// freed in turn. Each part is tried only once.
fn Shelf.free_spare_for(
  self,
  need: Need,
  edit matching: Matching,
  edit tried: Set<PartId>,
) -> Size? {
  proved require @is_by_part() and is_one_to_one(matching, @needs, @supplies)
  claim is_one_to_one(matching, @needs, @supplies)
  claim every part_id in old tried { tried.has(part_id) }
  claim every n in 0..@needs.size { @keeps_or_swaps(n, old matching, matching, old tried) }
  claim if result is some(s) {
    @is_among(s, need.fits) and matching.need_of[s] is none
  } else {
    identical(matching, old matching)
      and @takes_only(need, tried)
      and every s in 0..@supplies.size {
        if @is_among(s, tried) { @is_among(s, old tried) or @is_tied_up(s, matching, tried) }
      }
  }

  for part_id in need.fits {
    invariant identical(matching, old matching)
    invariant every each in old tried { tried.has(each) }
    invariant every each in need.fits {
      _rest.has(each) or tried.has(each) or not @spares.has(each)
    }

    invariant every s in 0..@supplies.size {
      if @is_among(s, tried) { @is_among(s, old tried) or @is_tied_up(s, matching, tried) }
    }

    if tried.has(part_id) { continue }
    of_part = @spares.get(part_id) else continue
    tried.add(part_id)
    spec tried_before = tried
    for at, spare in of_part {
      invariant identical(matching, old matching)
      invariant every each in tried_before { tried.has(each) }
      invariant every i in 0..at { @is_tied_up(of_part[i], matching, tried) }
      invariant every s in 0..@supplies.size {
        if @is_among(s, tried) and @supplies[s].part_id != part_id {
          @is_among(s, old tried) or @is_tied_up(s, matching, tried)
        }
      }

      holder = matching.need_of[spare] else return spare

      // allow(may-not-terminate): each level tries a new part, and there are at most 2,000 spares.
      other = @free_spare_for(@needs[holder], edit matching, edit tried) else continue
      matching.give(other, holder)
      return spare
    }
  }

  none
}
