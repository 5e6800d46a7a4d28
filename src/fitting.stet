// Solves for several entries of a rounded table, whose conditions disagree a little.
//
// Eliminating as for an exact table gives a first guess, which meets a few conditions and leaves
// all the rounding to the rest. Least squares then shares it out with any that are too far off.
part of solver

type Fitter {
  solver: Solver,
  bound: Fraction,               // the largest error that will do
  terms: Precision,              // what's kept of the terms that a condition is built from
  equation_scale: Integer,       // equations and their solutions are multiples of one over this
  fitted: List<Condition> = [],  // the conditions that least squares is applied to
} where bound.numerator.sign() > 0

data Fit { proposal: Proposal, is_met: Bool }

fn Fit.may_be_met(self) -> Bool { @is_met or @proposal.shortfall == :unfinished }

// Whether the unknowns can bring the table so near its orders that one more entry might do the
// rest by moving as little as the tolerance.
pub fn is_near_miss(table: Recipe, unknowns: [Place], tolerance: Tolerance) -> Bool {
  accuracy = Accuracy.near_miss(tolerance)
  if unknowns is [entry] {
    _ = propose_alone(table, entry, accuracy.bound) catch _ { return false }
  }

  fit = best_fit(Solver.new(table, unknowns), accuracy) catch _ { return false }
  fit.may_be_met()
}

// A coefficient that should be zero comes out as magnified rounding, and dividing by it would
// settle an unknown at random. So small ones are ignored, unless the bound can't be met without
// them.
fn best_fit(solver: Solver, accuracy: Accuracy) -> Fit {
  first = Fitter.new(solver, accuracy, accuracy.likely_noise()).fit() catch reason {
    return fit_small_coefficients(solver, accuracy) else fail reason
  }

  if first.is_met { first } else { fit_small_coefficients(solver, accuracy) else first }
}

// Ignores only those within the tolerance. Returns none if that doesn't help.
fn fit_small_coefficients(solver: Solver, accuracy: Accuracy) -> Fit? {
  fit = Fitter.new(solver, accuracy, accuracy.tolerance.bound).fit() catch _ { return none }
  if fit.may_be_met() { fit } else { none }
}

fn Fitter.new(take solver: Solver, accuracy: Accuracy, noise: Fraction) -> Fitter {
  terms = Precision { scale: accuracy.term_scale(), noise }
  solver.precision = terms
  Fitter { solver, bound: accuracy.bound, terms, equation_scale: accuracy.equation_scale() }
}

// Fails if the linear conditions disagree by more than rounding, or the mistake is right.
fn Fitter.fit(take self) -> Fit {
  proposal = @guess()
  @refine(proposal)
}

fn Fitter.guess(edit self) -> Proposal {
  nonlinear = impose_conditions(edit self)

  // If every condition was linear, the unknowns that are still free make no difference.
  var proposal = @solver.proposal()
  if nonlinear.is_empty() { proposal.shortfall = :forced }
  proposal
}

Fitter is Eliminator {
  fn progress(self) -> read Solver { @solver }

  fn impose_linear(edit self, pending: [Condition]) -> List<Condition> {
    var equations = Map<Condition, Linear>(), nonlinear = List<Condition>()
    for condition in pending {
      if @solver.residual(condition) is some(equation) {
        equations[condition] = equation
        equations[condition].round(@equation_scale)
      } else {
        nonlinear.push(condition)
      }
    }

    @eliminate(edit equations)
    if @solver.mistake is some(place) and @is_settled_as_written(place) {
      fail DeadEnd.guess_is_right
    }

    // The equations that are left over only have to agree with those that were used.
    errors = equations.map((condition, equation) => (condition, @solver.evaluate(equation)))
    if @worst(errors) is some(condition) {
      @fitted.push(condition)
      var trial = @solver.proposal()
      @improve(edit trial)
    }

    nonlinear
  }
}

// Takes out one equation for each unknown that they can eliminate.
fn Fitter.eliminate(edit self, edit equations: Map<Condition, Linear>) {
  scale = @equation_scale
  while @best_pivot(equations) is some((condition, pivot)) {
    chosen = equations.swap_remove(condition) else panic("a pivot is in one of the equations")
    for _, edit equation in equations {
      equation.eliminate(pivot, chosen)
      equation.round(scale)
    }

    @solver.eliminate(pivot, chosen)
    for _, edit value in @solver.unknowns { value.round(scale) }
    @fitted.push(condition)
  }

  // A value that's zero but for rounding has to wipe out the nonlinear terms that it multiplies.
  for _, edit value in @solver.unknowns {
    value.trim(@terms)
    if value.is_constant() and value.constant().is_within(@terms.noise) { value = Linear.zero() }
  }
}

// Dividing by the largest coefficient magnifies the rounding least. Blanks still go first.
fn Fitter.best_pivot(self, equations: Map<Condition, Linear>) -> (Condition, Place)? {
  for is_blank in [true, false] {
    among = Set.of(@solver.free.filter(place => (@solver.table.value(place) is none) == is_blank))
    var best: (Condition, Place)? = none, largest = @terms.noise
    for condition, equation in equations {
      if equation.steepest(among) is some((place, size)) and not size.is_within(largest) {
        best = (condition, place)
        largest = size
      }
    }

    if best is not none { return best }
  }

  none
}

fn Fitter.is_settled_as_written(self, place: Place) -> Bool {
  value = @solver.unknowns[place]
  value.is_constant()
    and @solver.table.value(place) is some(written)
    and value.constant().sub(written).is_within(@bound)
}

// The condition that's furthest beyond the bound, if any is.
fn Fitter.worst(self, errors: [(Condition, Fraction)]) -> Condition? {
  var worst: Condition? = none, largest = @bound
  for (condition, error) in errors {
    if not error.is_within(largest) {
      worst = condition
      largest = error.abs()
    }
  }

  worst
}

// Fits the worst condition too, until all are met. One that's added again counts for more.
fn Fitter.refine(edit self, take proposal: Proposal) -> Fit {
  for _ in 0..max_fit_steps {
    condition = @worst(@errors(proposal)) else return Fit { proposal, is_met: true }
    @fitted.push(condition)
    @improve(edit proposal) catch DeadEnd(_) { return Fit { proposal, is_met: false } }
  }

  if proposal.shortfall == :forced { proposal.shortfall = :unfinished }
  Fit { proposal, is_met: false }
}

fn Fitter.errors(self, proposal: Proposal) -> List<(Condition, Fraction)> {
  table = filled(@solver.table, proposal.values)
  var errors = List<(Condition, Fraction)>()
  for row, claimed in table.orders {
    method = table.method(row) else panic("every blank is an unknown")
    found = conditions.measure(method, claimed, @bound)
    if claimed > 1 {
      for stage, error in found.row_errors { errors.push((:row_sum(stage), error)) }
    }

    for level in found.levels {
      for measured in level { errors.push((:tree(row, measured.tree), measured.error)) }
    }
  }

  errors
}

// One step of Gauss and Newton's method. It fails if the best values still leave errors whose
// root mean square is beyond the bound, since then one of them always is.
fn Fitter.improve(self, edit proposal: Proposal) {
  settled = proposal.solved()
  var near = Solver.near(filled(@solver.table, proposal.values), settled, @equation_scale)
  tangents = near.tangents(@fitted)
  changes = linear.least_squares(tangents, settled, @equation_scale)

  var excess = Fraction.whole(0)
  for tangent in tangents {
    error = tangent.evaluate(place => changes[place])
    excess = excess.add(error.mul(error)).sub(@bound.mul(@bound))
  }

  if excess.numerator.sign() > 0 { fail DeadEnd.none_found }

  for place, change in changes { proposal.values[place] = proposal.values[place].add(change) }
}

// A solver whose unknowns are small changes to these entries of a table that has no blanks.
fn Solver.near(table: Recipe, entries: [Place], scale: Integer) -> Solver {
  var solver = Solver.new(table, entries)
  solver.precision = Precision { scale, noise: Fraction.whole(0) }
  solver.products = :negligible
  for place, edit entry in solver.unknowns {
    written = table.value(place) else panic("the blanks have been filled")
    entry.add_multiple(Fraction.whole(1), Linear.of(written))
  }

  solver
}

// Each condition's error, as it depends on those changes.
fn Solver.tangents(edit self, wanted: [Condition]) -> List<Linear> {
  wanted.map(condition => {
    var tangent = @residual(condition) else panic("products of small changes are left out")
    @shorten(edit tangent)
    tangent
  })
}
