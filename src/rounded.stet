// Proposes values for a rounded table, whose conditions can only be met within a tolerance.
part of solver

// The values are as they'll be written, so they're rounded unless they give the orders exactly.
pub fn propose_within(
  table: Recipe,
  unknowns: [Place],
  mistake: Place?,
  tolerance: Tolerance,
) -> Proposal? {
  var proposal = match unknowns {
    [] => return Proposal { values: Map(), unsettled: [] }
    [place] => try propose_alone(table, place, tolerance.bound)
    else => try propose(table, unknowns, mistake)
  }

  if is_exact(table, proposal.values) { return proposal }
  for place, edit value in proposal.values {
    if table.value(place) != value { value = value.rounded(tolerance.places()) }
  }

  proposal
}

fn is_exact(table: Recipe, values: Map<Place, Fraction>) -> Bool {
  (audit.audit(filled(table, values)) else panic("every blank is an unknown")).is_confirmed
}

fn filled(take table: Recipe, values: Map<Place, Fraction>) -> Recipe {
  for place, value in values { table.entries[place] = :given(value, :unmarked) }
  table
}

// An entry that changes alone makes its row's sum exact, or its weights sum to 1.
fn propose_alone(table: Recipe, place: Place, bound: Fraction) -> Proposal? {
  sum: Condition = match place {
    :c(stage) | :a(stage, _) => :row_sum(stage)
    :b(row, _) => :tree(row, :root)
  }

  var solver = Solver.new(table, [place], none)
  solver.eliminate(place, solver.residual(sum) else panic("a sum is linear"))
  for condition in spot_checks(table) {
    if not solver.error(condition).is_within(bound) { return none }
  }

  solver.proposal()
}

// The conditions that a wrong guess most often fails. Without these, a claimed order that's too
// high would cost a recheck of all the lower orders for each entry of the table.
fn spot_checks(table: Recipe) -> List<Condition> {
  var checks = List<Condition>()
  if table.orders.any(order => order > 1) {
    for stage in 0..table.stage_count { checks.push(:row_sum(stage)) }
  }

  for row, order in table.orders {
    var bushy = Tree.root, tall = Tree.root
    for _ in 1..order {
      bushy = trees.graft(bushy, :root)
      tall = trees.graft(:root, tall)
    }

    checks.extend([Condition.tree(row, bushy), :tree(row, tall)])
  }

  checks
}

fn Solver.error(edit self, condition: Condition) -> Fraction {
  require @free.is_empty()

  (@residual(condition) else panic("a condition with no unknowns is linear")).constant
}
