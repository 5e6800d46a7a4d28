// Words the result of a check.
import ./audit { Audit, RoundedAudit }
import ./conditions { Outcome, RowFailure, TreeError, TreeFailure, Verdict }
import ./equations
import ./fraction { Fraction }
import ./recipe { Place }
import ./source { Source }
import ./tolerance { Tolerance }
import ./trees { Tree }

const row_sums_needed = "  Order 2 needs them all. Below, each c_i stands for the sum of its row.\n"

// The report of a check with no tolerance. It shows at most `max_failures` failures in each list.
pub fn describe_exact(source: Source, result: Audit, max_failures: Size) -> Text {
  // The rows of weights share one matrix, so they have the same row sums.
  var text = describe_row_sums(source, result.verdicts[0].row_failures, max_failures)
  if not result.verdicts[0].row_failures.is_empty() { text.add(row_sums_needed) }

  for row, verdict in result.verdicts {
    text.add("\nWeights {recipe.weights_name(row)}\n")
    text.add(describe_trees(verdict, max_failures))
    text.add(conclusion(verdict, source.recipe.orders.get(row)))
  }

  text
}

fn describe_row_sums(source: Source, failures: [RowFailure], max_failures: Size) -> Text {
  heading = "Row sums: {tally(source.recipe.stage_count, failures.size)}\n"
  heading + list(failures, max_failures, failure => {
    place = Place.c(failure.stage)
    time = source.recipe.value(place) else panic("a table that was checked has no blanks")
    "line {source.line_number(place)}: {place} is {time}, but its row sums to "
      + with_error(failure.sum, time)
  })
}

fn describe_trees(verdict: Verdict, max_failures: Size) -> Text {
  var text = ""
  for index, count in verdict.tree_counts {
    failure_count = if index == verdict.tree_order { verdict.tree_failures.size } else { 0 }
    text.add("  order {index + 1}: {tally(count, failure_count)}\n")
  }

  text + list(verdict.tree_failures, max_failures, failure => describe_failure(failure))
}

fn describe_failure(failure: TreeFailure) -> Text {
  "{should_be(failure.tree)}, but is {with_error(failure.found, conditions.target(failure.tree))}"
}

fn should_be(tree: Tree) -> Text {
  "{tree.brackets()}  {equations.left_side(tree)} should be {conditions.target(tree)}"
}

fn conclusion(verdict: Verdict, claimed: Int?) -> Text {
  var text = "  Order reached: {verdict.order}"
  text.add(if verdict.order < verdict.tree_order { ", because of the row sums." } else { "." })
  if claimed is some(order) {
    outcome = if audit.confirms(verdict, order) { "confirmed" } else { "NOT confirmed" }
    text.add(" The claimed order {order} is {outcome}.")
  }

  text + "\n"
}

fn tally(count: Int, failure_count: Int) -> Text { "{count - failure_count} of {count} hold" }

fn with_error(found: Fraction, wanted: Fraction) -> Text {
  "{found} (off by {found.sub(wanted).scientific()})"
}

fn list<T>(failures: [T], max_failures: Size, describe_one: fn(T) -> Text) -> Text {
  var text = ""
  for failure in failures.first_items(max_failures) { text.add("    {describe_one(failure)}\n") }
  if failures.size > max_failures { text.add("    ({failures.size - max_failures} more)\n") }
  text
}

// The same for a check with a tolerance.
pub fn describe_within(
  source: Source,
  result: RoundedAudit,
  tolerance: Tolerance,
  max_failures: Size,
) -> Text {
  var text = describe_row_errors(source, result.measurements[0].row_errors, tolerance, max_failures)
  for row, found in result.measurements {
    text.add("\nWeights {recipe.weights_name(row)}\n")
    for index, errors in found.levels {
      text.add("  order {index + 1}: {describe_tree_errors(errors, tolerance, max_failures)}")
    }

    outcome = describe_outcome(found.outcome, tolerance)
    text.add("  The claimed order {source.recipe.orders[row]} is {outcome}.\n")
  }

  text
}

fn describe_row_errors(
  source: Source,
  errors: [Fraction],
  tolerance: Tolerance,
  max_failures: Size,
) -> Text {
  failures = List
    .filled_by(errors.size, stage => stage)
    .filter(stage => not errors[stage].is_within(tolerance.bound))
  var text = "Row sums: {tally_within(errors, tolerance)}\n"
  text.add(list(failures, max_failures, stage => {
    place = Place.c(stage)
    "line {source.line_number(place)}: the row should sum to {place}, but is off by "
      + errors[stage].scientific()
  }))

  if not failures.is_empty() { text.add(row_sums_needed) }
  text
}

fn describe_tree_errors(errors: [TreeError], tolerance: Tolerance, max_failures: Size) -> Text {
  failures = errors.filter(found => not found.error.is_within(tolerance.bound))
  heading = "{tally_within(errors.map(found => found.error), tolerance)}\n"
  heading + list(failures, max_failures, failure => {
    "{should_be(failure.tree)}, but is off by {failure.error.scientific()}"
  })
}

fn tally_within(errors: [Fraction], tolerance: Tolerance) -> Text {
  var largest = Fraction.whole(0)
  for error in errors {
    if not error.is_within(largest) { largest = error.abs() }
  }

  count = errors.count(error => error.is_within(tolerance.bound))
  "{count} of {errors.size} within {tolerance} (largest error {largest.scientific()})"
}

pub fn describe_outcome(outcome: Outcome, tolerance: Tolerance) -> Text {
  match outcome {
    :confirmed => "confirmed"
    :met => "met within {tolerance}, but NOT confirmed"
    :not_met => "NOT met within {tolerance}"
  }
}
