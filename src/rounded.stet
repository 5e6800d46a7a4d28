// Proposes values for a rounded table, whose conditions can only be met within a tolerance.
part of solver

// The values are as they'll be written, so they're rounded unless they give the orders exactly.
// But if the user chose the places, they're left as they were solved, to be rounded just once.
// A fit is only good to so many places, and its own error past those mustn't tip an exact half.
pub fn propose_within(
  table: Recipe,
  unknowns: [Place],
  mistake: Place?,
  tolerance: Tolerance,
  chosen_places: Size? = none,
) -> Proposal {
  places = match chosen_places {
    none => tolerance.places()
    some(chosen) => max(tolerance.places(), chosen) + 10
  }

  var proposal = match unknowns {
    [] => return Proposal { values: Map(), free: [] }
    [place] => propose_alone(table, place, tolerance.bound)
    else => {
      if has_wrong_row(table, unknowns, tolerance.bound) { fail DeadEnd.none_found }
      if exact_proposal(table, unknowns, mistake) is some(exact) { return exact }
      best_fit(Solver.new(table, unknowns, mistake), tolerance, places, tolerance.bound).proposal
    }
  }

  // Even among several unknowns, one may be all that changes.
  changed = unknowns.filter(place => table.value(place) != proposal.values[place])
  if changed is [place] { proposal.values[place] = value_alone(table, place) }
  if chosen_places is not none and changed.size == 1 { return proposal }
  if is_exact(table, proposal.values) { return proposal }
  for place in changed {
    proposal.values[place] = proposal.values[place].rounded(places)
  }

  proposal
}

// Whether a row that has no unknown is too far from its sum. Most guesses at a mistake leave one,
// and a fit would take long to give them up.
fn has_wrong_row(table: Recipe, unknowns: [Place], bound: Fraction) -> Bool {
  var solver = Solver.new(table, unknowns)
  solver.row_sums().any(sum => {
    solver.residual(sum) is some(error)
      and error.is_constant()
      and not error.constant().is_within(bound)
  })
}

// Returns none unless solving the table as an exact one gives its orders exactly.
fn exact_proposal(table: Recipe, unknowns: [Place], mistake: Place?) -> Proposal? {
  proposal = propose(table, unknowns, mistake) catch _ { return none }
  if is_exact(table, proposal.values) { proposal } else { none }
}

fn is_exact(table: Recipe, values: Map<Place, Fraction>) -> Bool {
  (audit.audit(filled(table, values)) else panic("every blank is an unknown")).is_confirmed
}

fn filled(take table: Recipe, values: Map<Place, Fraction>) -> Recipe {
  for place, value in values { table.entries[place] = :given(value, :unmarked) }
  table
}

// An entry that changes alone makes its row's sum exact, or its weights sum to 1.
fn value_alone(table: Recipe, place: Place) -> Fraction {
  sum: Condition = match place {
    :c(stage) | :a(stage, _) => :row_sum(stage)
    :b(row, _) => :tree(row, :root)
  }

  var solver = Solver.new(table, [place])
  solver.eliminate(place, solver.residual(sum) else panic("a sum is linear"))
  solver.unknowns[place].constant()
}

fn propose_alone(table: Recipe, place: Place, bound: Fraction) -> Proposal {
  values = Map.of_pairs([(place, value_alone(table, place))])
  var solver = Solver.new(filled(table, values), [])
  for condition in solver.spot_checks() {
    if not solver.error(condition).is_within(bound) { fail DeadEnd.none_found }
  }

  Proposal { values, free: [] }
}

// The conditions that a wrong guess most often fails. Without these, a claimed order that's too
// high would cost a recheck of all the lower orders for each entry of the table.
fn Solver.spot_checks(self) -> List<Condition> {
  var checks = @row_sums()
  for row, order in @table.orders {
    var bushy = Tree.root, tall = Tree.root
    for _ in 1..order {
      bushy = trees.graft(bushy, :root)
      tall = trees.graft(:root, tall)
    }

    checks.extend([Condition.tree(row, bushy), :tree(row, tall)])
  }

  checks
}

fn Solver.error(edit self, condition: Condition) -> Fraction {
  require @free.is_empty()

  (@residual(condition) else panic("a condition with no unknowns is linear")).constant()
}
