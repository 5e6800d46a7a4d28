// Words the result of a repair. Each message is a list of whole lines, which are joined at the end.
import ./advice
import ./check_report { describe_outcome }
import ./recipe { Place }
import ./repair { Doubt, Impasse, NoRepair, Repair, Rounding }
import ./source { Source }
import ./tolerance { Tolerance }

const choose_one = "To choose one, mark only its entry with ?."

// Whether a repair's table is printed, or the repair is only mentioned in a refusal.
type Delivery = printed | mentioned

// What goes with a printed table.
pub fn describe_repair(source: Source, found: Repair, tolerance: Tolerance? = none) -> Text {
  orders = found.table.orders.map(order => "{order}").join(" and ")
  only_met = found.only_within.map(within => describe_outcome(:met, within))
  if found.changed.is_empty() {
    return match only_met {
      none => "The table already has order {orders}. Nothing changed."
      some(met) => "Order {orders} is already {met}. Nothing changed."
    }
  }

  var lines = changes(source, found, tolerance)
  lines.push(match only_met {
    none => "Rechecked: every condition up to order {orders} now holds."
    some(met) => "Rechecked: order {orders} is now {met}."
  })

  lines.append(warnings(source, [found], tolerance, :printed))
  lines.join("\n")
}

// Why no table is printed, and what to try next.
pub fn describe_refusal(source: Source, reason: NoRepair, tolerance: Tolerance? = none) -> Text {
  lines: List<Text> = match reason {
    :no_order_claimed => [`No order to restore. Add a line such as "order 4" to the table.`]
    :too_few_stages => [
      "No repair: a method's order can't be more than twice its number of stages.",
    ]
    :not_found => not_found(source, tolerance) + or_loosen(tolerance)
    :undecided(entries) => undecided(entries, tolerance) + or_loosen(tolerance)
    :nonlinear(impasse) => nonlinear(impasse) + or_loosen(tolerance)
    :ambiguous(repairs) => ambiguous(source, repairs, tolerance)
    :too_few_places(rounding) => too_few_places(source, rounding, tolerance)
  }

  lines.join("\n")
}

// Within a tolerance, only a few of the values that might do are tried, so none is ruled out.
fn not_found(source: Source, tolerance: Tolerance?) -> List<Text> {
  has_marks = not source.recipe.blanks().is_empty() or not source.recipe.marked(:suspect).is_empty()
  finding: Text = match (tolerance, has_marks) {
    (none, false) =>
      "No repair: the order can't be restored by changing one entry that isn't trusted."
    (none, true) => "No repair: no values for the blank and suspect entries restore the order, "
      + "and no single mistake was found in the unmarked ones."
    (some(_), false) => "No repair was found by changing one entry that isn't trusted."
    (some(_), true) => "No repair was found by solving for the blank and suspect entries, "
      + "and no single mistake was found in the unmarked ones."
  }

  [finding, "If several entries may be wrong, mark each of them with ?."]
}

fn undecided(entries: [Place], tolerance: Tolerance?) -> List<Text> {
  finding: Text = match tolerance {
    none => "No repair was found. No values for the blank and suspect entries restore the order."
    some(_) => "No repair was found by solving for the blank and suspect entries."
  }

  [
    finding,
    "One of these may be mistyped, but no linear condition settles it: {names(entries)}",
    "Fill in some blanks, or remove some marks, and try again.",
  ]
}

fn nonlinear(impasse: Impasse) -> List<Text> {
  (unsolved, typos) = (names(impasse.unsolved), names(impasse.typos))
  var lines: List<Text> = [
    "No repair was found, since no linear condition settles these entries: {unsolved}",
    "Fill in some of them, or remove their marks, and try again.",
  ]

  if not impasse.typos.is_empty() {
    lines.push("Or mark one of these with ?, since changing it gives a repair: {typos}")
  }

  lines
}

fn or_loosen(tolerance: Tolerance?) -> List<Text> {
  if tolerance is none { [] } else { ["Or try a looser tolerance."] }
}

fn ambiguous(source: Source, repairs: [Repair], tolerance: Tolerance?) -> List<Text> {
  var lines = choices(source, repairs, tolerance)
  lines.append(warnings(source, repairs, tolerance, :mentioned))
  lines.push(choose_one)
  lines
}

// A repair that rounding spoils isn't a choice, but its entries could still be the mistake.
fn too_few_places(source: Source, rounding: Rounding, tolerance: Tolerance?) -> List<Text> {
  var lines: List<Text> = if rounding.kept.is_empty() {
    ["No repair can be offered."]
  } else {
    choices(source, rounding.kept, tolerance)
  }

  places = rounding.places.with_noun("place", "places")
  for found in rounding.lost {
    entries = names(found.changed)
    lines.push("A repair of {entries} was found, but rounding it to {places} loses the order.")
  }

  lines.append(warnings(source, rounding.kept + rounding.lost, tolerance, :mentioned))
  lines.push(match (advice.could_use_more_places(rounding, tolerance), tolerance) {
    (false, none) => "Try a tolerance, or leave out --places."
    (false, some(_)) => "Try a looser tolerance, or leave out --places."
    (true, none) => "Try more places or a tolerance, or leave out --places."
    (true, some(_)) => "Try more places or a looser tolerance, or leave out --places."
  })

  if not rounding.kept.is_empty() { lines.push(choose_one) }
  lines
}

fn choices(source: Source, repairs: [Repair], tolerance: Tolerance?) -> List<Text> {
  var lines = List<Text>()
  lines.push(match repairs.size {
    1 => "This repair restores the order, and has been rechecked:"
    else => "Each of these {repairs.size} repairs restores the order, and has been rechecked:"
  })

  for found in repairs {
    listed = changes(source, found, tolerance).join("; ")
    lines.push(match found.only_within {
      none => "  {listed}"
      some(within) => "  {listed} ({describe_outcome(:met, within)})"
    })
  }

  lines
}

fn changes(source: Source, found: Repair, tolerance: Tolerance?) -> List<Text> {
  found.changed.map(entry => {
    before: Text = match source.recipe.value(entry) {
      none => "blank"
      some(value) if tolerance is none and found.chosen_places is none => "{value}"
      some(_) => source.typed_number(entry)
    }

    after = found.value(entry).written(found.rounded_to())
    "line {source.line_number(entry)}: {entry} was {before}, and becomes {after}"
  })
}

fn warnings(
  source: Source,
  repairs: [Repair],
  tolerance: Tolerance?,
  delivery: Delivery,
) -> List<Text> {
  var lines = List<Text>()
  if in_doubt(repairs, Doubt.all) is some(all) {
    lines.push(match delivery {
      :printed => "Other repairs may exist, so this may not be the published table."
      :mentioned =>
        "Other repairs may exist, since no linear condition settles these entries: {all}"
    })
  }

  if delivery == :printed {
    for kind in Doubt.all {
      entries = in_doubt(repairs, [kind]) else continue
      lines.push(match kind {
        :kept => "Not solved for, but kept as written or set to 0 if blank: {entries}"
        :loose => "Solved for, but not settled within the tolerance: {entries}"
      })
    }
  }

  if repairs.any(found => advice.may_be_rounding(source.recipe, found, tolerance)) {
    lines.push(
      "An unmarked entry moves so little that this may be only rounding. Try a looser tolerance."
    )
  }

  lines
}

// Names each entry that has one of these doubts, once. Returns none if there's no such entry.
fn in_doubt(repairs: [Repair], kinds: [Doubt]) -> Text? {
  entries =
    repairs.flat_map(found => found.doubts.keys().filter(entry => kinds.has(found.doubts[entry])))
  if entries.is_empty() { none } else { names(Set.of(entries).keys()) }
}

fn names(entries: [Place]) -> Text { entries.map(entry => "{entry}").join(", ") }
