// Rounds the new numbers of a repair to the places that the user chose.
part of repair

// Rounds the one repair that was found, or each of several choices.
fn Search.round_all(self, solved: [Repair], places: Size) -> Repair {
  proved require all_sound(@table, solved, @tolerance)
  claim if succeeds { is_sound(@table, result, @tolerance) }
  claim if fails NoRepair(reason) { has_sound_choices(@table, reason, @tolerance) }

  var kept = List<Repair>(), lost = List<Repair>()
  for repair in solved {
    invariant all_sound(@table, kept, @tolerance)

    if @round(repair, places) is some(rounded) {
      if not kept.any(other => other.table == rounded.table) { kept.push(rounded) }
    } else {
      lost.push(repair)
    }
  }

  if not lost.is_empty() {
    fail NoRepair.too_few_places(Rounding { places, kept, lost })
  }

  only_repair(kept) else panic("a search finds a repair or fails")
}

// Returns none if the rounding loses an order.
fn Search.round(self, solved: Repair, places: Size) -> Repair? {
  proved require is_sound(@table, solved, @tolerance)
  claim if result is some(repair) { is_sound(@table, repair, @tolerance) }

  values = Map.of(solved.changed, entry => (entry, solved.value(entry).rounded(places)))
  repair = try @apply(solved.changed, values)
  Repair { ..repair.doubting(@table, solved.doubts.keys()), chosen_places: places }
}
