// Finds the entries that a rounded table's conditions only seem to settle.
//
// Where the exact table leaves an entry free, rounding can leave it a tiny coefficient, and so a
// value that means nothing.
part of solver

// The solved entries that could move by more than `max_settled_move`, with the others making up for
// it, while the errors change by no more than the tolerance. That goes by the slopes at the
// proposed values.
pub fn loose_entries(table: Recipe, proposal: Proposal, tolerance: Tolerance) -> List<Place> {
  var loose = proposal.solved()
  scale = square_scale(tolerance)
  var near = Solver.near(filled(table, proposal.values), loose, scale)

  // The sum of the errors' squares has these derivatives. It starts as if moving an entry by 1 were
  // an error of the tolerance, so that the others can't make up for one by going far off.
  square = tolerance.bound.mul(tolerance.bound)
  var derivatives = Map.of(loose, place => (place, Linear.zero()))
  for place, edit derivative in derivatives {
    derivative.add_multiple(square, Linear.unknown(place))
  }

  max_settled_square = max_settled_move.mul(max_settled_move)

  // More conditions can only hold an entry tighter, and the later ones are costly.
  var pending = Solver.new(table, []).row_sums(), generator = Generator.new()
  while not loose.is_empty() and near.next_conditions(edit generator) is some(next) {
    pending.extend(next)
    tangents = near.tangents(pending)
    pending.clear()
    for place, edit derivative in derivatives { derivative.add_derivative(tangents, place) }

    // Each is the square of how far an entry can move, in units of the change in the errors.
    slack = linear.inverse_diagonal(copy derivatives, scale)
    loose.retain(place => not slack[place].mul(square).is_within(max_settled_square))
  }

  loose
}
