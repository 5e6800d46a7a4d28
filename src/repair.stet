// Finds repairs. The solver proposes values, and a proposal only leaves this module once the
// checker has passed the whole table.
import big { Integer }
import ./audit
import ./conditions { Outcome }
import ./fraction { Fraction }
import ./layout
import ./notation
import ./recipe { Place, Recipe }
import ./solver { Proposal }
import ./tolerance { Tolerance }

pub data Repair {
  table: Recipe,
  changed: List<Place>,
  unsettled: List<Place>,          // entries that weren't settled, so other repairs may exist
  only_within: Tolerance? = none,  // the tolerance, if the orders are met but don't hold exactly
  chosen_places: Size? = none,     // how many decimal places the user asked for
}

// How many places the new numbers were rounded to, unless they're to be written as fractions.
pub fn Repair.rounded_to(self) -> Size? { @chosen_places else @only_within?.places() }

fn Repair.value(self, place: Place) -> Fraction {
  @table.value(place) else panic("a repair has no blanks")
}

// Whether an unmarked entry moves so little that it may be right, and the tolerance too tight.
pub fn Repair.may_be_rounding(self, original: Recipe, tolerance: Tolerance?) -> Bool {
  limit = (tolerance else return false).bound.mul(Fraction.whole(100))
  @changed.any(place => {
    original.entries[place] is :given(_, :unmarked) and @distance(original, place).is_within(limit)
  })
}

pub type NoRepair =
  | no_order_claimed
  | too_few_stages
  | impossible  // no values were found for the blank and suspect entries, even with one typo
  | undecided(List<Place>)  // none would do without a typo, and these couldn't be tried as one
  | ambiguous(List<Repair>)  // each of these would do
  | nonlinear(Impasse)  // some entries couldn't be solved for
  | too_few_places(Rounding)  // rounding spoils the repair, or one of several choices

pub data Impasse {
  unsolved: List<Place>,  // the blank and suspect entries that couldn't be solved for
  typos: List<Place>,     // the unmarked entries that a mark would get repaired
}

pub data Rounding {
  places: Size,
  kept: List<Repair>,  // the choices that still do, with their numbers rounded
  lost: List<Repair>,  // the others, with their numbers as they were solved
}

pub const max_places = 100

// Without a tolerance, a repair only survives if its numbers can be written exactly.
pub fn Rounding.could_use_more_places(self, tolerance: Tolerance?) -> Bool {
  if @places >= max_places { return false }
  tolerance is not none or @lost.any(repair => {
    repair.changed
      .map(place => repair.value(place))
      .all(value => value.rounded(max_places) == value)
  })
}

// What a user can rely on in a repair.
pub spec fn is_sound(original: Recipe, repair: Repair, tolerance: Tolerance?) -> Bool {
  restores_orders(repair, tolerance)
    and keeps_trusted(original, repair.table)
    and changes_one_unmarked_at_most(original, repair.table)
    and lists_changes(original, repair.table, repair.changed)
}

// The orders hold exactly, or else the repair says that they don't, and meets the user's tolerance.
spec fn restores_orders(repair: Repair, tolerance: Tolerance?) -> Bool {
  within = repair.only_within else return audit.has_claimed_orders(repair.table)
  tolerance == within
    and audit.meets_claimed_orders(repair.table, within)
    and not audit.has_claimed_orders(repair.table)
}

// The claimed orders, and what counts as trusted, are as the user wrote them.
spec fn keeps_trusted(original: Recipe, repaired: Recipe) -> Bool {
  repaired.orders == original.orders
    and repaired.stage_count == original.stage_count
    and repaired.weight_rows == original.weight_rows
    and every place: Place {
      if is_trusted(original, place) { repaired.entries.get(place) == original.entries.get(place) }
    }
}

spec fn changes_one_unmarked_at_most(original: Recipe, repaired: Recipe) -> Bool {
  every first: Place {
    every second: Place {
      if is_unmarked(original, first) and is_unmarked(original, second) and first != second {
        not (differs(original, repaired, first) and differs(original, repaired, second))
      }
    }
  }
}

// The list has each entry whose number or mark differs, once, and no other.
spec fn lists_changes(original: Recipe, repaired: Recipe, changed: [Place]) -> Bool {
  every place: Place {
    changed.count_of(place) == Int(differs(original, repaired, place))
  }
}

spec fn differs(original: Recipe, repaired: Recipe, place: Place) -> Bool {
  repaired.entries.get(place) != original.entries.get(place)
}

pub spec fn all_sound(original: Recipe, repairs: [Repair], tolerance: Tolerance?) -> Bool {
  every repair in repairs { is_sound(original, repair, tolerance) }
}

// Each repair that's listed for the user to choose from.
spec fn has_sound_choices(original: Recipe, reason: NoRepair, tolerance: Tolerance?) -> Bool {
  match reason {
    :ambiguous(repairs) => all_sound(original, repairs, tolerance)
    :too_few_places(rounding) => all_sound(original, rounding.kept, tolerance)
    else => true
  }
}

// A zero that was left off a row counts too, as does an unmarked one that gives `a` its shape.
spec fn is_trusted(table: Recipe, place: Place) -> Bool {
  table.entries.get(place) is none | some(:given(_, :trusted))
    or (is_unmarked(table, place) and table.is_shape_zero(place))
}

spec fn is_unmarked(table: Recipe, place: Place) -> Bool {
  table.entries.get(place) is some(:given(_, :unmarked))
}

spec fn is_blank_or_suspect(table: Recipe, place: Place) -> Bool {
  table.entries.get(place) is some(:blank | :given(_, :suspect))
}

// What soundness means for the text: a word that was typed with a ! is printed in the same place,
// with the same value and its !.
pub proof fn trusted_words_survive(
  typed: [u8],
  table: Recipe,
  found: Repair,
  tolerance: Tolerance?,
  printed: [u8],
  place: Place,
) {
  require layout.spells_table(typed, table),
    is_sound(table, found, tolerance),
    layout.spells_table(printed, found.table)
  claim if layout.word_at(layout.lines_of(typed), place) is some(word) and word.has('!') {
    layout.word_at(layout.lines_of(printed), place) is some(kept)
      and notation.are_same_trusted_number(word, kept)
  }

  if layout.word_at(layout.lines_of(typed), place) is some(word) and word.has('!') {
    notation.numbers_have_no_mark(word)
    notation.numbers_have_no_mark(word[..word.size - 1])
  }
}

// What soundness means for the shape: code that steps an explicit method reads nothing on or above
// the diagonal, so a repair puts nothing there, unless the user marked that zero as suspect.
pub proof fn explicit_stays_explicit(
  table: Recipe,
  found: Repair,
  tolerance: Tolerance?,
  stage: Int,
  column: Int,
) {
  require is_sound(table, found, tolerance), table.is_explicit(), column >= stage
  claim found.table.is_zero_at(:a(stage, column))
    or table.entries.get(:a(stage, column)) is some(:given(_, :suspect))
}

// Finds a repair, and rounds its new numbers if the user chose their places. The rounding comes
// last, or too few places would rule out the real mistake and put the blame on another entry.
pub fn find(table: Recipe, tolerance: Tolerance? = none, places: Size? = none) -> Repair {
  claim if succeeds { is_sound(table, result, tolerance) }
  claim if fails NoRepair(reason) { has_sound_choices(table, reason, tolerance) }

  chosen = places else return search(table, tolerance, none)
  solved: List<Repair> = [search(table, tolerance, chosen)] catch :ambiguous(repairs) { repairs }
  var kept = List<Repair>(), lost = List<Repair>()
  for repair in solved {
    invariant all_sound(table, kept, tolerance)

    if repair.rounded(table, tolerance, chosen) is some(rounded) {
      if not kept.any(other => other.table == rounded.table) { kept.push(rounded) }
    } else {
      lost.push(repair)
    }
  }

  if not lost.is_empty() {
    fail NoRepair.too_few_places(Rounding { places: chosen, kept, lost })
  }

  only_repair(kept) else panic("a search finds a repair or fails")
}

// Returns none if the rounding loses an order.
fn Repair.rounded(self, original: Recipe, tolerance: Tolerance?, places: Size) -> Repair? {
  proved require is_sound(original, self, tolerance)
  claim if result is some(repair) { is_sound(original, repair, tolerance) }

  values = Map.of(@changed, place => (place, @value(place).rounded(places)))
  repair = try apply(original, @changed, Proposal { values, unsettled: @unsettled }, tolerance)
  Repair { ..repair, chosen_places: places }
}

// Solves for the blank and suspect entries. If no values for them would do, it looks for one
// mistyped entry among those that have no mark. With chosen places, the values stay as solved.
fn search(table: Recipe, tolerance: Tolerance?, places: Size?) -> Repair {
  claim if succeeds { is_sound(table, result, tolerance) }
  claim if fails NoRepair(reason) { has_sound_choices(table, reason, tolerance) }

  if table.orders.is_empty() { fail NoRepair.no_order_claimed }
  if has_too_few_stages(table, tolerance) { fail NoRepair.too_few_stages }
  if tolerance is some(given) { return search_within(table, given, places) }

  match attempt(table, table.blanks() + table.marked(:suspect)) {
    :repaired(repair) => if repair.unsettled.is_empty() {
      repair
    } else {
      with_fewer_suspects(table) else repair
    }
    :nonlinear(entries) => with_fewer_suspects(table) else fail impasse(table, entries, none, none)
    :impossible | :unfinished => with_one_typo(table, none, none)
  }
}

// This is Butcher's bound. Without it, a mistyped order could have us list trees for ever.
//
// A very loose tolerance can get past it. With s stages, one of the sums of b c^k up to k = 2s is
// off by at least the smallest eigenvalue of Hilbert's matrix of size s + 1, divided by s + 1,
// and that's more than 1/40^s.
fn has_too_few_stages(table: Recipe, tolerance: Tolerance?) -> Bool {
  if table.orders.all(order => order <= 2 * table.stage_count) { return false }
  given = tolerance else return true
  least_error = Fraction.ratio(Integer.from_int(1), Integer.from_int(40).pow(table.stage_count))
  given.bound.is_within(least_error)
}

// Solving for a rounded suspect changes its last digits even if it's right, so this starts with
// none of them. What it learns from solving for them all is whether other repairs may exist.
fn search_within(table: Recipe, tolerance: Tolerance, places: Size?) -> Repair {
  claim if succeeds { is_sound(table, result, tolerance) }
  claim if fails NoRepair(reason) { has_sound_choices(table, reason, tolerance) }

  (blanks, suspects) = (table.blanks(), table.marked(:suspect))
  with_none = attempt(table, blanks, tolerance, places)
  if blanks.is_empty() and with_none is :repaired(unchanged) { return unchanged }

  with_all = if suspects.is_empty() {
    with_none
  } else {
    attempt(table, blanks + suspects, tolerance, places)
  }

  doubtful: List<Place> = if with_all.unsettled().is_empty() { [] } else { suspects }
  if with_none is :repaired(repair) { return repair.leaving(doubtful) }
  with_one_suspect(table, doubtful, tolerance, places) else match with_all {
    :repaired(repair) => sparing_suspects(table, repair, tolerance, places)
    :nonlinear(entries) => fail impasse(table, entries, tolerance, places)
    :impossible | :unfinished => with_one_typo(table, tolerance, places)
  }
}

// When there are more suspects than the conditions can settle, it's likely that most are right.
fn with_fewer_suspects(table: Recipe) -> Repair? {
  claim if succeeds and result is some(repair) { is_sound(table, repair, none) }
  claim if fails NoRepair(reason) { has_sound_choices(table, reason, none) }

  suspects = table.marked(:suspect)
  if attempt(table, table.blanks()) is :repaired(repair) { return repair.leaving(suspects) }
  with_one_suspect(table, suspects, none, none)
}

// The repair warns that the doubtful entries weren't solved for.
fn with_one_suspect(
  table: Recipe,
  doubtful: [Place],
  tolerance: Tolerance?,
  places: Size?,
) -> Repair? {
  claim if succeeds and result is some(repair) { is_sound(table, repair, tolerance) }
  claim if fails NoRepair(reason) { has_sound_choices(table, reason, tolerance) }

  blanks = table.blanks()
  suspects = table.marked(:suspect)
  is_near = not suspects.is_empty() and is_near_miss(table, blanks, tolerance)
  var repairs = List<Repair>()
  for suspect in suspects {
    invariant all_sound(table, repairs, tolerance)

    :repaired(repair) = attempt(table, blanks, tolerance, places, suspect, is_near) else continue
    if not repairs.any(other => other.table == repair.table) { repairs.push(repair) }
  }

  only_repair(repairs.map(repair => repair.leaving(doubtful)))
}

// The last resort, which changes one unmarked entry.
fn with_one_typo(table: Recipe, tolerance: Tolerance?, places: Size?) -> Repair {
  claim if succeeds { is_sound(table, result, tolerance) }
  claim if fails NoRepair(reason) { has_sound_choices(table, reason, tolerance) }

  (repairs, undecided) = try_typos(table, tolerance, places)
  only_repair(repairs.map(repair => repair.leaving(undecided)))
    else fail if undecided.is_empty() { NoRepair.impossible } else { NoRepair.undecided(undecided) }
}

// The blank and suspect entries might still do, so no unmarked one may change. But one may have to.
fn impasse(table: Recipe, unsolved: [Place], tolerance: Tolerance?, places: Size?) -> NoRepair {
  claim result is :nonlinear(_)

  changed = try_typos(table, tolerance, places).0.flat_map(repair => repair.changed)
  typos = possible_typos(table).filter(place => changed.has(place))
  :nonlinear(Impasse { unsolved: copy unsolved, typos })
}

// Tries each possible typo in turn as one more unknown. Returns the repairs that this gives, and
// the entries that couldn't be solved for.
fn try_typos(table: Recipe, tolerance: Tolerance?, places: Size?) -> (List<Repair>, List<Place>) {
  claim all_sound(table, result.0, tolerance)

  (blanks, suspects) = (table.blanks(), table.marked(:suspect))
  marked = blanks + suspects
  is_near = is_near_miss(table, marked, tolerance)
    or (not suspects.is_empty() and is_near_miss(table, blanks, tolerance))
  var repairs = List<Repair>(), undecided = List<Place>()
  for typo in possible_typos(table) {
    invariant all_sound(table, repairs, tolerance)

    with_all = attempt(table, marked, tolerance, places, typo, is_near)

    // The suspects may all be right. Without them the conditions may be linear, and rounded ones
    // keep their last digits.
    if not suspects.is_empty()
        and (with_all is :nonlinear(_) or tolerance is not none)
        and attempt(table, blanks, tolerance, places, typo, is_near) is :repaired(repair) {
      repairs.push(
        repair.leaving(if with_all is :nonlinear(_) { suspects } else { with_all.unsettled() })
      )
      continue
    }

    match with_all {
      :repaired(repair) => repairs.push(sparing_suspects(table, repair, tolerance, places, typo))
      :impossible => {}
      :nonlinear(_) | :unfinished => undecided.push(typo)  // It could still be the mistake.
    }
  }

  (repairs, undecided)
}

// Whether a mistake could be too slight to tell from rounding until it's been fitted. With nothing
// else to solve for, there's no fit.
fn is_near_miss(table: Recipe, marked: [Place], tolerance: Tolerance?) -> Bool {
  tolerance is some(given) and not marked.is_empty() and solver.is_near_miss(table, marked, given)
}

// A repair that isn't exact moves every suspect a little. This looks for one that changes just
// those that moved furthest.
fn sparing_suspects(
  table: Recipe,
  take repair: Repair,
  tolerance: Tolerance?,
  places: Size?,
  typo: Place? = none,
) -> Repair {
  proved require is_sound(table, repair, tolerance)
  proved require if typo is some(place) { not is_trusted(table, place) }
  claim is_sound(table, result, tolerance)

  if repair.only_within is none { return repair }

  var moved = table.marked(:suspect).filter(place => repair.changed.has(place))
  moved.sort_with((x, y) => not repair.distance(table, x).is_within(repair.distance(table, y)))
  marked = table.blanks() + table.marked(:suspect)
  for count in 1..moved.size {
    fewer = marked.filter(place => table.value(place) is none or moved[..count].has(place))
    if attempt(table, fewer, tolerance, places, typo, may_be_slight: true) is :repaired(smaller) {
      return smaller.leaving(repair.unsettled)
    }
  }

  repair
}

fn Repair.distance(self, original: Recipe, place: Place) -> Fraction {
  @value(place).sub(original.value(place) else panic("a blank has no distance")).abs()
}

// Code that steps an explicit or diagonally implicit method never reads the zeros that make it so,
// and a repair that changed one would be of no use to it.
fn possible_typos(table: Recipe) -> List<Place> {
  claim every place: Place {
    result.has(place) == (is_unmarked(table, place) and not is_trusted(table, place))
  }

  shape_zeros = table.shape_zeros()
  table.marked(:unmarked).filter(place => not shape_zeros.has(place))
}

// If several would do, we can't tell which entry was mistyped, so it fails.
fn only_repair(repairs: [Repair]) -> Repair? {
  claim if succeeds and result is some(repair) {
    repairs.size == 1 and identical(repair, repairs[0])
  }

  claim if fails NoRepair.ambiguous(choices) { identical(choices, repairs) }

  if repairs.size > 1 { fail NoRepair.ambiguous(copy repairs) }
  repairs.first()
}

// Records that these entries weren't solved for, apart from any that the repair changed.
fn Repair.leaving(self, places: [Place]) -> Repair {
  claim identical(result, Repair { ..self, unsettled: result.unsettled })

  kept = places.filter(place => not @changed.has(place) and not @unsettled.has(place))
  Repair { ..self, unsettled: @unsettled + kept }
}

type Attempt = repaired(Repair) | impossible | nonlinear(List<Place>) | unfinished

fn Attempt.unsettled(self) -> List<Place> {
  match self {
    :repaired(repair) => repair.unsettled
    :impossible | :unfinished => []
    :nonlinear(places) => places
  }
}

// Tries to restore the claimed orders by changing only the marked entries and the mistake. It's
// impossible too if the mistake turns out to be right, so first try without one. To save time, one
// that's within the tolerance counts as right, unless it may be slight.
fn attempt(
  table: Recipe,
  marked: [Place],
  tolerance: Tolerance? = none,
  places: Size? = none,
  mistake: Place? = none,
  may_be_slight: Bool = false,
) -> Attempt {
  proved require every place in marked { is_blank_or_suspect(table, place) }
  proved require if mistake is some(place) { not is_trusted(table, place) }
  claim if result is :repaired(repair) { is_sound(table, repair, tolerance) }

  unknowns = if mistake is some(place) { marked + [place] } else { copy marked }
  has_to_move = if may_be_slight { none } else { mistake }
  proposed = match tolerance {
    none => solver.propose(table, unknowns, has_to_move)
    some(given) => solver.propose_within(table, unknowns, has_to_move, given, places)
  }

  proposal = proposed else return :impossible
  if apply(table, unknowns, proposal, tolerance) is some(repair) {
    if may_be_slight and mistake is some(place) and not repair.changed.has(place) {
      return :impossible
    }

    // An entry that changes alone is settled by its row's sum.
    if tolerance is some(given) and unknowns.size > 1 {
      loose = solver.loose_entries(table, proposal, given)
      return :repaired(Repair { ..repair, unsettled: repair.unsettled + loose })
    }

    return :repaired(repair)
  }

  match proposal.shortfall {
    :forced => :impossible
    :nonlinear => :nonlinear(proposal.unsettled)
    :unfinished => :unfinished
  }
}

// Puts the values in the table and rechecks it. Returns none if they don't restore its orders.
fn apply(table: Recipe, unknowns: [Place], proposal: Proposal, tolerance: Tolerance?) -> Repair? {
  proved require every place in unknowns { not is_trusted(table, place) }
  proved require every first in unknowns {
    every second in unknowns {
      if is_unmarked(table, first) and is_unmarked(table, second) { first == second }
    }
  }

  claim if result is some(repair) { is_sound(table, repair, tolerance) }

  var repaired = table, changed = List<Place>()
  for place in unknowns {
    invariant lists_changes(table, repaired, changed)
    invariant every other: Place {
      if differs(table, repaired, other) {
        unknowns.has(other) and repaired.value(other) == proposal.values.get(other)
      }
    }

    value = proposal.values[place]
    if repaired.value(place) == value { continue }
    repaired.entries[place] = :given(value, :unmarked)
    changed.push(place)
  }

  outcome = recheck(repaired, tolerance) else panic("every blank is an unknown")
  if outcome == :not_met { return none }
  only_within = if outcome == :met { tolerance } else { none }
  Repair { table: repaired, changed, unsettled: proposal.unsettled, only_within }
}

// Returns none if the table has a blank.
fn recheck(table: Recipe, tolerance: Tolerance?) -> Outcome? {
  if tolerance is some(given) { return audit.audit_within(table, given)?.outcome }
  if (try audit.audit(table)).is_confirmed { :confirmed } else { :not_met }
}
