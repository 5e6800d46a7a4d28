// Words the result of a check or a repair.
import ./advice
import ./audit { Audit, RoundedAudit }
import ./conditions { Outcome, RowFailure, TreeError, TreeFailure, Verdict }
import ./equations
import ./fraction { Fraction }
import ./recipe { Place }
import ./repair { Impasse, NoRepair, Repair, Rounding }
import ./source { Source }
import ./tolerance { Tolerance }
import ./trees { Tree }

const row_sums_needed = "  Order 2 needs them all. Below, each c_i stands for the sum of its row.\n"

// Shows at most `max_failures` failures in each list.
pub fn describe(source: Source, result: Audit, max_failures: Size) -> Text {
  // The rows of weights share one matrix, so they have the same row sums.
  var text = describe_row_sums(source, result.verdicts[0].row_failures, max_failures)
  if not result.verdicts[0].row_failures.is_empty() { text.add(row_sums_needed) }

  for row, verdict in result.verdicts {
    text.add("\nWeights {recipe.weights_name(row)}\n")
    text.add(describe_trees(verdict, max_failures))
    text.add(conclusion(verdict, source.recipe.orders.get(row)))
  }

  text
}

fn describe_row_sums(source: Source, failures: [RowFailure], max_failures: Size) -> Text {
  heading = "Row sums: {tally(source.recipe.stage_count, failures.size)}\n"
  heading + list(failures, max_failures, failure => {
    place = Place.c(failure.stage)
    time = source.recipe.value(place) else panic("a table that was checked has no blanks")
    "line {source.line_number(place)}: {place} is {time}, but its row sums to "
      + with_error(failure.sum, time)
  })
}

fn describe_trees(verdict: Verdict, max_failures: Size) -> Text {
  var text = ""
  for index, count in verdict.tree_counts {
    failure_count = if index == verdict.tree_order { verdict.tree_failures.size } else { 0 }
    text.add("  order {index + 1}: {tally(count, failure_count)}\n")
  }

  text + list(verdict.tree_failures, max_failures, failure => describe_failure(failure))
}

fn describe_failure(failure: TreeFailure) -> Text {
  "{should_be(failure.tree)}, but is {with_error(failure.found, conditions.target(failure.tree))}"
}

fn should_be(tree: Tree) -> Text {
  "{tree.brackets()}  {equations.left_side(tree)} should be {conditions.target(tree)}"
}

fn conclusion(verdict: Verdict, claimed: Int?) -> Text {
  var text = "  Order reached: {verdict.order}"
  text.add(if verdict.order < verdict.tree_order { ", because of the row sums." } else { "." })
  if claimed is some(order) {
    outcome = if audit.confirms(verdict, order) { "confirmed" } else { "NOT confirmed" }
    text.add(" The claimed order {order} is {outcome}.")
  }

  text + "\n"
}

fn tally(count: Int, failure_count: Int) -> Text { "{count - failure_count} of {count} hold" }

fn with_error(found: Fraction, wanted: Fraction) -> Text {
  "{found} (off by {found.sub(wanted).scientific()})"
}

fn list<T>(failures: [T], max_failures: Size, describe_one: fn(T) -> Text) -> Text {
  var text = ""
  for failure in failures.first_items(max_failures) { text.add("    {describe_one(failure)}\n") }
  if failures.size > max_failures { text.add("    ({failures.size - max_failures} more)\n") }
  text
}

pub fn describe_rounded(
  source: Source,
  result: RoundedAudit,
  tolerance: Tolerance,
  max_failures: Size,
) -> Text {
  var text = describe_row_errors(source, result.measurements[0].row_errors, tolerance, max_failures)
  for row, found in result.measurements {
    text.add("\nWeights {recipe.weights_name(row)}\n")
    for index, errors in found.levels {
      text.add("  order {index + 1}: {describe_tree_errors(errors, tolerance, max_failures)}")
    }

    outcome = describe_outcome(found.outcome, tolerance)
    text.add("  The claimed order {source.recipe.orders[row]} is {outcome}.\n")
  }

  text
}

fn describe_row_errors(
  source: Source,
  errors: [Fraction],
  tolerance: Tolerance,
  max_failures: Size,
) -> Text {
  failures = List
    .filled_by(errors.size, stage => stage)
    .filter(stage => not errors[stage].is_within(tolerance.bound))
  var text = "Row sums: {tally_within(errors, tolerance)}\n"
  text.add(list(failures, max_failures, stage => {
    place = Place.c(stage)
    "line {source.line_number(place)}: the row should sum to {place}, but is off by "
      + errors[stage].scientific()
  }))

  if not failures.is_empty() { text.add(row_sums_needed) }
  text
}

fn describe_tree_errors(errors: [TreeError], tolerance: Tolerance, max_failures: Size) -> Text {
  failures = errors.filter(found => not found.error.is_within(tolerance.bound))
  heading = "{tally_within(errors.map(found => found.error), tolerance)}\n"
  heading + list(failures, max_failures, failure => {
    "{should_be(failure.tree)}, but is off by {failure.error.scientific()}"
  })
}

fn tally_within(errors: [Fraction], tolerance: Tolerance) -> Text {
  var largest = Fraction.whole(0)
  for error in errors {
    if not error.is_within(largest) { largest = error.abs() }
  }

  count = errors.count(error => error.is_within(tolerance.bound))
  "{count} of {errors.size} within {tolerance} (largest error {largest.scientific()})"
}

fn describe_outcome(outcome: Outcome, tolerance: Tolerance) -> Text {
  match outcome {
    :confirmed => "confirmed"
    :met => "met within {tolerance}, but NOT confirmed"
    :not_met => "NOT met within {tolerance}"
  }
}

pub fn describe_repair(source: Source, found: Repair, tolerance: Tolerance? = none) -> Text {
  orders = found.table.orders.map(order => "{order}").join(" and ")
  only_met = found.only_within.map(within => describe_outcome(:met, within))
  if found.changed.is_empty() {
    return match only_met {
      none => "The table already has order {orders}. Nothing changed."
      some(met) => "Order {orders} is already {met}. Nothing changed."
    }
  }

  var lines = found.changed.map(place => describe_change(source, found, place, tolerance))
  lines.push(match only_met {
    none => "Rechecked: every condition up to order {orders} now holds."
    some(met) => "Rechecked: order {orders} is now {met}."
  })

  if not found.doubts.is_empty() {
    lines.push("Other repairs may exist, so this may not be the published table.")
    lines.append(describe_doubts(found))
  }

  if advice.may_be_rounding(source.recipe, found, tolerance) { lines.push(only_rounding) }
  lines.join("\n")
}

fn describe_doubts(found: Repair) -> List<Text> {
  kept = found.doubts.keys().filter(entry => found.doubts[entry] == :kept)
  loose = found.doubts.keys().filter(entry => found.doubts[entry] == :loose)
  var lines = List<Text>()
  if not kept.is_empty() {
    lines.push("Not solved for, but kept as written or set to 0 if blank: {names(kept)}")
  }

  if not loose.is_empty() {
    lines.push("Solved for, but not settled within the tolerance: {names(loose)}")
  }

  lines
}

const only_rounding =
  "An unmarked entry moves so little that this may be only rounding. Try a looser tolerance."

fn describe_change(source: Source, found: Repair, place: Place, tolerance: Tolerance?) -> Text {
  before: Text = match source.recipe.value(place) {
    none => "blank"
    some(value) if tolerance is none and found.chosen_places is none => "{value}"
    some(_) => source.typed_number(place)
  }

  after = found.table.value(place) else panic("a repair has no blanks")
  "line {source.line_number(place)}: {place} was {before}, and becomes {after.written(found.rounded_to())}"
}

pub fn describe_no_repair(source: Source, reason: NoRepair, tolerance: Tolerance? = none) -> Text {
  or_loosen: Str = if tolerance is none { "" } else { "\nOr try a looser tolerance." }
  match reason {
    :no_order_claimed => `No order to restore. Add a line such as "order 4" to the table.`
    :too_few_stages => "No repair: a method's order can't be more than twice its number of stages."
    :not_found => "{describe_dead_end(source, tolerance)}\n{mark_more}{or_loosen}"
    :undecided(entries) => "{no_marked_values(tolerance)}\n"
      + "One of these may be mistyped, but no linear condition settles it: {names(entries)}\n"
      + "Fill in some blanks, or remove some marks, and try again.{or_loosen}"
    :ambiguous(repairs) => describe_choices(source, repairs, tolerance)
    :nonlinear(impasse) => describe_impasse(impasse) + or_loosen
    :too_few_places(rounding) => describe_rounding(source, rounding, tolerance)
  }
}

// Within a tolerance, only a few of the values that might do are tried, so none is ruled out.
fn describe_dead_end(source: Source, tolerance: Tolerance?) -> Text {
  has_marks = not source.recipe.blanks().is_empty() or not source.recipe.marked(:suspect).is_empty()
  match (tolerance, has_marks) {
    (none, false) =>
      "No repair: the order can't be restored by changing one entry that isn't trusted."
    (none, true) => "No repair: no values for the blank and suspect entries restore the order, "
      + "and no single mistake was found in the unmarked ones."
    (some(_), false) => "No repair was found by changing one entry that isn't trusted."
    (some(_), true) => "No repair was found by solving for the blank and suspect entries, "
      + "and no single mistake was found in the unmarked ones."
  }
}

fn no_marked_values(tolerance: Tolerance?) -> Str {
  if tolerance is none {
    "No repair was found. No values for the blank and suspect entries restore the order."
  } else {
    "No repair was found by solving for the blank and suspect entries."
  }
}

fn describe_impasse(impasse: Impasse) -> Text {
  text = "No repair was found, since no linear condition settles these entries: "
    + "{names(impasse.unsolved)}\nFill in some of them, or remove their marks, and try again."
  if impasse.typos.is_empty() { return text }
  "{text}\nOr mark one of these with ?, since changing it gives a repair: {names(impasse.typos)}"
}

const mark_more = "If several entries may be wrong, mark each of them with ?."

fn describe_choices(source: Source, repairs: [Repair], tolerance: Tolerance?) -> Text {
  list_choices(source, repairs, tolerance) + warnings(source, repairs, tolerance) + choose_one
}

const choose_one = "To choose one, mark only its entry with ?."

// A repair that rounding spoils isn't listed, but its entries could still be the mistake.
fn describe_rounding(source: Source, rounding: Rounding, tolerance: Tolerance?) -> Text {
  (kept, lost) = (rounding.kept, rounding.lost)
  places = rounding.places.with_noun("place", "places")
  var text: Text = if kept.is_empty() {
    "No repair can be offered.\n"
  } else {
    list_choices(source, kept, tolerance)
  }

  for found in lost {
    text.add("A repair of {names(found.changed)} was found, ")
    text.add("but rounding it to {places} loses the order.\n")
  }

  text.add(warnings(source, kept + lost, tolerance))
  more: Str = if advice.could_use_more_places(rounding, tolerance) { "more places or " } else { "" }
  looser = if tolerance is none { "a tolerance" } else { "a looser tolerance" }
  text.add("Try {more}{looser}, or leave out --places.")
  if kept.is_empty() { text } else { "{text}\n{choose_one}" }
}

fn list_choices(source: Source, repairs: [Repair], tolerance: Tolerance?) -> Text {
  subject: Text = if repairs.size == 1 {
    "This repair"
  } else {
    "Each of these {repairs.size} repairs"
  }

  var text = "{subject} restores the order, and has been rechecked:\n"
  for found in repairs {
    changes = found.changed.map(place => describe_change(source, found, place, tolerance))
    text.add("  {changes.join("; ")}")
    if found.only_within is some(within) { text.add(" ({describe_outcome(:met, within)})") }
    text.add("\n")
  }

  text
}

fn warnings(source: Source, repairs: [Repair], tolerance: Tolerance?) -> Text {
  text = warn_of_unsettled(repairs)
  may_be_rounding = repairs.any(found => advice.may_be_rounding(source.recipe, found, tolerance))
  if may_be_rounding { "{text}{only_rounding}\n" } else { text }
}

fn warn_of_unsettled(repairs: [Repair]) -> Text {
  unsettled = Set.of(repairs.flat_map(found => found.doubts.keys())).keys()
  if unsettled.is_empty() { return "" }
  "Other repairs may exist, since no linear condition settles these entries: {names(unsettled)}\n"
}

fn names(entries: [Place]) -> Text { entries.map(entry => "{entry}").join(", ") }
