// Proposes values for a rounded table, whose conditions can only be met within a tolerance.
part of solver

// The values are as they'll be written, so they're rounded unless they give the orders exactly.
// But if the user chose the places, they're left as they were solved, to be rounded just once.
pub fn propose_within(
  table: Recipe,
  unknowns: [Place],
  mistake: Place?,
  tolerance: Tolerance,
  chosen_places: Size? = none,
) -> Proposal {
  accuracy = Accuracy { tolerance, bound: tolerance.bound, chosen_places }
  match unknowns {
    [] => Proposal { values: Map(), free: [] }
    [entry] => finish(table, propose_alone(table, entry, accuracy.bound), accuracy)
    else => propose_together(table, unknowns, mistake, accuracy)
  }
}

fn propose_together(
  table: Recipe,
  unknowns: [Place],
  mistake: Place?,
  accuracy: Accuracy,
) -> Proposal {
  if has_wrong_row(table, unknowns, accuracy.bound) { fail DeadEnd.none_found }
  if exact_proposal(table, unknowns, mistake) is some(exact) { return exact }
  finish(table, best_fit(Solver.new(table, unknowns, mistake), accuracy).proposal, accuracy)
}

// Gives the entries that change their final values.
fn finish(table: Recipe, take proposal: Proposal, accuracy: Accuracy) -> Proposal {
  changed = proposal.values.keys().filter(entry => table.value(entry) != proposal.values[entry])

  // Even among several unknowns, one may be all that changes.
  if changed is [entry] { proposal.values[entry] = value_alone(table, entry) }
  if needs_rounding(table, proposal, changed, accuracy) {
    places = accuracy.value_places()
    for entry in changed {
      proposal.values[entry] = proposal.values[entry].rounded(places)
    }
  }

  proposal
}

// Values that give the orders exactly are never rounded. With chosen places, this rounding only
// drops a fit's own error, which an entry that changes alone doesn't have.
fn needs_rounding(table: Recipe, proposal: Proposal, changed: [Place], accuracy: Accuracy) -> Bool {
  (accuracy.chosen_places is none or changed.size != 1) and not is_exact(table, proposal.values)
}

// Whether a row that has no unknown is too far from its sum. Most guesses at a mistake leave one,
// and a fit would take long to give them up.
fn has_wrong_row(table: Recipe, unknowns: [Place], bound: Fraction) -> Bool {
  var solver = Solver.new(table, unknowns)
  solver.row_sums().any(sum => {
    solver.residual(sum) is some(error)
      and error.is_constant()
      and not error.constant().is_within(bound)
  })
}

// Returns none unless solving the table as an exact one gives its orders exactly.
fn exact_proposal(table: Recipe, unknowns: [Place], mistake: Place?) -> Proposal? {
  proposal = propose(table, unknowns, mistake) catch _ { return none }
  if is_exact(table, proposal.values) { proposal } else { none }
}

fn is_exact(table: Recipe, values: Map<Place, Fraction>) -> Bool {
  (audit.audit(filled(table, values)) else panic("every blank is an unknown")).is_confirmed
}

fn filled(take table: Recipe, values: Map<Place, Fraction>) -> Recipe {
  for place, value in values { table.entries[place] = :given(value, :unmarked) }
  table
}

// An entry that changes alone makes its row's sum exact, or its weights sum to 1.
fn value_alone(table: Recipe, place: Place) -> Fraction {
  sum: Condition = match place {
    :c(stage) | :a(stage, _) => :row_sum(stage)
    :b(row, _) => :tree(row, :root)
  }

  var solver = Solver.new(table, [place])
  solver.eliminate(place, solver.residual(sum) else panic("a sum is linear"))
  solver.unknowns[place].constant()
}

fn propose_alone(table: Recipe, place: Place, bound: Fraction) -> Proposal {
  values = Map.of_pairs([(place, value_alone(table, place))])
  var solver = Solver.new(filled(table, values), [])
  for condition in solver.spot_checks() {
    if not solver.error(condition).is_within(bound) { fail DeadEnd.none_found }
  }

  Proposal { values, free: [] }
}

// The conditions that a wrong guess most often fails. Without these, a claimed order that's too
// high would cost a recheck of all the lower orders for each entry of the table.
fn Solver.spot_checks(self) -> List<Condition> {
  var checks = @row_sums()
  for row, order in @table.orders {
    var bushy = Tree.root, tall = Tree.root
    for _ in 1..order {
      bushy = trees.graft(bushy, :root)
      tall = trees.graft(:root, tall)
    }

    checks.extend([Condition.tree(row, bushy), :tree(row, tall)])
  }

  checks
}

fn Solver.error(edit self, condition: Condition) -> Fraction {
  require @free.is_empty()

  (@residual(condition) else panic("a condition with no unknowns is linear")).constant()
}
