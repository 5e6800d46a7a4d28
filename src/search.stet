// Chooses which entries to solve for, and which repair to prefer.
part of repair

// Fills the blanks, and prefers to change no suspect entry, then one, then several, and last an
// unmarked entry. With chosen places, the values stay as they were solved.
fn Search.run(self) -> Repair {
  claim if succeeds { is_sound(@table, result, @tolerance) }
  claim if fails NoRepair(reason) { has_sound_choices(@table, reason, @tolerance) }

  if @table.orders.is_empty() { fail NoRepair.no_order_claimed }
  if @has_too_few_stages() { fail NoRepair.too_few_stages }

  (blanks, suspects) = (@table.blanks(), @table.marked(:suspect))
  if suspects.is_empty() { return @conclude(@attempt(blanks)) }

  // Only an exact table has this shortcut. Its suspects come out as written if they're right, so
  // unless some are left unsettled, solving for all of them decides it. A rounded suspect would
  // change its last digits even if it's right.
  shortcut: Attempt? = if @tolerance is none { @attempt(blanks + suspects) } else { none }
  if shortcut is some(decided) and decided.in_doubt().is_empty() { return @conclude(decided) }

  with_none = @attempt(blanks)
  if blanks.is_empty() and with_none is :repaired(unchanged) { return unchanged }

  // Even if fewer suspects will do, solving for them all shows whether other repairs may exist.
  with_all = shortcut else @attempt(blanks + suspects)
  doubtful: List<Place> = if with_all.in_doubt().is_empty() { [] } else { suspects }
  if with_none is :repaired(repair) { return repair.leaving(@table, doubtful) }
  @with_one_suspect(doubtful) else @conclude(with_all)
}

// This is Butcher's bound. Without it, a mistyped order could have us list trees for ever.
//
// A very loose tolerance can get past it. With s stages, one of the sums of b c^k up to k = 2s is
// off by at least the smallest eigenvalue of Hilbert's matrix of size s + 1, divided by s + 1,
// and that's more than 1/40^s.
fn Search.has_too_few_stages(self) -> Bool {
  if @table.orders.all(order => order <= 2 * @table.stage_count) { return false }
  given = @tolerance else return true
  least_error = Fraction.ratio(Integer.from_int(1), Integer.from_int(40).pow(@table.stage_count))
  given.bound.is_within(least_error)
}

// The repair warns that the doubtful entries weren't solved for.
fn Search.with_one_suspect(self, doubtful: [Place]) -> Repair? {
  claim if succeeds and result is some(repair) { is_sound(@table, repair, @tolerance) }
  claim if fails NoRepair(reason) { has_sound_choices(@table, reason, @tolerance) }

  blanks = @table.blanks()
  size: MistakeSize = if @is_near_miss(blanks) { :slight } else { :plain }
  var repairs = List<Repair>()
  for suspect in @table.marked(:suspect) {
    invariant all_sound(@table, repairs, @tolerance)

    :repaired(repair) = @attempt(blanks, Guess { entry: suspect, size }) else continue
    if not repairs.any(other => other.table == repair.table) { repairs.push(repair) }
  }

  only_repair(repairs.map(repair => repair.leaving(@table, doubtful)))
}

// Takes the repair that came of solving for every blank and suspect entry. If none did, this turns
// to the unmarked ones.
fn Search.conclude(self, with_all: Attempt) -> Repair {
  proved require if with_all is :repaired(repair) { is_sound(@table, repair, @tolerance) }
  claim if succeeds { is_sound(@table, result, @tolerance) }
  claim if fails NoRepair(reason) { has_sound_choices(@table, reason, @tolerance) }

  match with_all {
    :repaired(repair) => @sparing_suspects(repair)
    :nonlinear(entries) => fail @impasse(entries)
    :dead_end(_) | :unfinished => @with_one_typo()
  }
}

// A repair that isn't exact moves every suspect a little. This looks for one that changes just
// those that moved furthest.
fn Search.sparing_suspects(self, take repair: Repair, typo: Place? = none) -> Repair {
  proved require is_sound(@table, repair, @tolerance)
  proved require if typo is some(place) { not is_trusted(@table, place) }
  claim is_sound(@table, result, @tolerance)

  if repair.only_within is none { return repair }

  var moved = @table.marked(:suspect).filter(place => repair.changed.has(place))
  moved.sort_with((x, y) => not repair.distance(@table, x).is_within(repair.distance(@table, y)))
  marked = @table.blanks() + @table.marked(:suspect)
  guess = typo.map(entry => Guess { entry, size: :slight })
  for count in 1..moved.size {
    fewer = marked.filter(place => @table.value(place) is none or moved[..count].has(place))
    if @attempt(fewer, guess) is :repaired(smaller) {
      return smaller.leaving(@table, repair.doubts.keys())
    }
  }

  repair
}

// The last resort, which changes one unmarked entry.
fn Search.with_one_typo(self) -> Repair {
  claim if succeeds { is_sound(@table, result, @tolerance) }
  claim if fails NoRepair(reason) { has_sound_choices(@table, reason, @tolerance) }

  (repairs, undecided) = @try_typos()
  only_repair(repairs.map(repair => repair.leaving(@table, undecided)))
    else fail if undecided.is_empty() { NoRepair.not_found } else { NoRepair.undecided(undecided) }
}

// The blank and suspect entries might still do, so no unmarked one may change. But one may have to.
fn Search.impasse(self, unsolved: [Place]) -> NoRepair {
  claim result is :nonlinear(_)

  changed = @try_typos().0.flat_map(repair => repair.changed)
  typos = possible_typos(@table).filter(place => changed.has(place))
  :nonlinear(Impasse { unsolved: copy unsolved, typos })
}

// Tries each possible typo in turn as one more unknown. Returns the repairs that this gives, and
// the entries that couldn't be solved for.
fn Search.try_typos(self) -> (List<Repair>, List<Place>) {
  claim all_sound(@table, result.0, @tolerance)

  (blanks, suspects) = (@table.blanks(), @table.marked(:suspect))
  marked = blanks + suspects
  is_near = @is_near_miss(marked) or (not suspects.is_empty() and @is_near_miss(blanks))
  size: MistakeSize = if is_near { :slight } else { :plain }
  var repairs = List<Repair>(), undecided = List<Place>()
  for typo in possible_typos(@table) {
    invariant all_sound(@table, repairs, @tolerance)

    guess = Guess { entry: typo, size }
    with_all = @attempt(marked, guess)

    // The suspects may all be right. Without them the conditions may be linear, and rounded ones
    // keep their last digits.
    if not suspects.is_empty()
        and (with_all is :nonlinear(_) or @tolerance is not none)
        and @attempt(blanks, guess) is :repaired(repair) {
      doubtful = if with_all is :nonlinear(_) { copy suspects } else { with_all.in_doubt() }
      repairs.push(repair.leaving(@table, doubtful))
      continue
    }

    match with_all {
      :repaired(repair) => repairs.push(@sparing_suspects(repair, typo))
      :dead_end(_) => {}
      :nonlinear(_) | :unfinished => undecided.push(typo)  // It could still be the mistake.
    }
  }

  (repairs, undecided)
}

// Code that steps an explicit or diagonally implicit method never reads the zeros that make it so,
// and a repair that changed one would be of no use to it.
fn possible_typos(table: Recipe) -> List<Place> {
  claim every place: Place {
    result.has(place) == (is_unmarked(table, place) and not is_trusted(table, place))
  }

  shape_zeros = table.shape_zeros()
  table.marked(:unmarked).filter(place => not shape_zeros.has(place))
}

// Whether a mistake could be too slight to tell from rounding until it's been fitted. With nothing
// else to solve for, there's no fit.
fn Search.is_near_miss(self, marked: [Place]) -> Bool {
  @tolerance is some(given) and not marked.is_empty() and solver.is_near_miss(@table, marked, given)
}
