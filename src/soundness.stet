// Defines what a repair may do. The search is proved to keep to this.
part of repair

// What a user can rely on in a repair.
pub spec fn is_sound(original: Recipe, repair: Repair, tolerance: Tolerance?) -> Bool {
  restores_orders(repair, tolerance)
    and keeps_trusted(original, repair.table)
    and changes_one_unmarked_at_most(original, repair.table)
    and lists_changes(original, repair.table, repair.changed)
}

// The orders hold exactly, or else the repair says that they don't, and meets the user's tolerance.
spec fn restores_orders(repair: Repair, tolerance: Tolerance?) -> Bool {
  within = repair.only_within else return audit.has_claimed_orders(repair.table)
  tolerance == within
    and audit.meets_claimed_orders(repair.table, within)
    and not audit.has_claimed_orders(repair.table)
}

// The claimed orders, and what counts as trusted, are as the user wrote them.
spec fn keeps_trusted(original: Recipe, repaired: Recipe) -> Bool {
  repaired.orders == original.orders
    and repaired.stage_count == original.stage_count
    and repaired.weight_rows == original.weight_rows
    and every place: Place {
      if is_trusted(original, place) { repaired.entries.get(place) == original.entries.get(place) }
    }
}

spec fn changes_one_unmarked_at_most(original: Recipe, repaired: Recipe) -> Bool {
  every first: Place {
    every second: Place {
      if is_unmarked(original, first) and is_unmarked(original, second) and first != second {
        not (differs(original, repaired, first) and differs(original, repaired, second))
      }
    }
  }
}

// The list has each entry whose number or mark differs, once, and no other.
spec fn lists_changes(original: Recipe, repaired: Recipe, changed: [Place]) -> Bool {
  every place: Place {
    changed.count_of(place) == Int(differs(original, repaired, place))
  }
}

spec fn differs(original: Recipe, repaired: Recipe, place: Place) -> Bool {
  repaired.entries.get(place) != original.entries.get(place)
}

pub spec fn all_sound(original: Recipe, repairs: [Repair], tolerance: Tolerance?) -> Bool {
  every repair in repairs { is_sound(original, repair, tolerance) }
}

// Each repair that's listed for the user to choose from.
spec fn has_sound_choices(original: Recipe, reason: NoRepair, tolerance: Tolerance?) -> Bool {
  match reason {
    :ambiguous(repairs) => all_sound(original, repairs, tolerance)
    :too_few_places(rounding) => all_sound(original, rounding.kept, tolerance)
    else => true
  }
}

// A zero that was left off a row counts too, as does an unmarked one that gives `a` its shape.
spec fn is_trusted(table: Recipe, place: Place) -> Bool {
  table.entries.get(place) is none | some(:given(_, :trusted))
    or (is_unmarked(table, place) and table.is_shape_zero(place))
}

spec fn is_unmarked(table: Recipe, place: Place) -> Bool {
  table.entries.get(place) is some(:given(_, :unmarked))
}

spec fn is_blank_or_suspect(table: Recipe, place: Place) -> Bool {
  table.entries.get(place) is some(:blank | :given(_, :suspect))
}
