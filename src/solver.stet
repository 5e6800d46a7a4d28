// Proposes values for a table's unknown entries. Nothing here is trusted, since the repair module
// rechecks every proposal.
//
// Each condition that's linear in the unknowns eliminates one of them. That can make other
// conditions linear, so those are put aside and tried again.
part accuracy, fitting, looseness, rounded

import big { Integer }
import ./audit
import ./conditions
import ./fraction { Fraction }
import ./linear { Linear, Precision, Products, Term }
import ./recipe { Place, Recipe }
import ./tolerance { Tolerance }
import ./trees { Generator, Tree }

pub data Proposal {
  values: Map<Place, Fraction>,
  // The unknowns that no linear condition settled. They're as written, or 0 if they were blank.
  free: List<Place>,
  shortfall: Shortfall = :forced,
}

fn Proposal.solved(self) -> List<Place> { @values.keys().filter(place => not @free.has(place)) }

// What it means if a proposal fails its recheck.
pub type Shortfall =
  | forced      // there are no other values to try
  | nonlinear   // other values for the free entries might do
  | unfinished  // a fit ran out of steps

// Why solving for some entries gives no repair.
pub type DeadEnd =
  | no_values       // the exact conditions allow none
  | none_found      // those that were tried don't meet the tolerance, though others might
  | guess_is_right  // the entry that was tried as the mistake needn't change

type Condition = row_sum(stage: Int) | tree(row: Int, tree: Tree)

type Row = a(stage: Int) | b(row: Int)

fn Row.place(self, at: Int) -> Place {
  match self {
    :a(stage) => :a(stage, at)
    :b(row) => :b(row, at)
  }
}

// Fails if the linear conditions contradict each other. The table has to claim its orders, and
// every blank has to be among the unknowns.
//
// If one of the unknowns is being tried as the mistake, it also fails as soon as that one turns out
// to be right. The first conditions usually show that, and the later ones are costly.
pub fn propose(table: Recipe, unknowns: [Place], mistake: Place? = none) -> Proposal {
  require not table.orders.is_empty()

  var solver = Solver.new(table, unknowns, mistake)
  _ = impose_conditions(edit solver)
  solver.proposal()
}

type Solver {
  table: Recipe,
  unknowns: Map<Place, Linear>,  // each unknown, in terms of those that are still free
  free: List<Place>,
  mistake: Place?,
  precision: Precision? = none,  // none if the table is taken as exact
  products: Products = :nonlinear,

  // These are worked out when they're first needed, and forgotten when they change.
  rows: Map<Row, List<Term>> = Map(),
  factors: Map<Tree, List<Term>> = Map(),  // what each branch multiplies the stage weights by
}

fn Solver.new(table: Recipe, unknowns: [Place], mistake: Place? = none) -> Solver {
  Solver {
    table,
    unknowns: Map.of(unknowns, place => (place, Linear.unknown(place))),
    free: copy unknowns,
    mistake,
  }
}

fn Solver.proposal(self) -> Proposal {
  values = @unknowns.map((place, value) => (place, @evaluate(value)))
  shortfall: Shortfall = if @free.is_empty() { :forced } else { :nonlinear }
  Proposal { values: Map.of_pairs(values), free: @free, shortfall }
}

fn Solver.evaluate(self, expression: Linear) -> Fraction {
  expression.evaluate(free => @table.value(free) else Fraction.whole(0))
}

// A Solver eliminates unknowns exactly, and a Fitter allows for rounding.
trait Eliminator {
  progress(self) -> read Solver

  // Imposes the conditions that are linear, and returns the rest.
  impose_linear(edit self, pending: [Condition]) -> List<Condition> fails DeadEnd
}

// Takes the orders in turn, and retries the conditions that were put aside for as long as that
// eliminates an unknown. Returns those that never became linear.
fn impose_conditions<T: Eliminator>(edit eliminator: T) -> List<Condition> {
  var pending = eliminator.progress().row_sums(), generator = Generator.new()
  while eliminator.progress().next_conditions(edit generator) is some(next) {
    pending.extend(next)
    loop {
      free_count = eliminator.progress().free.size
      pending = eliminator.impose_linear(pending)
      if eliminator.progress().free.size == free_count { break }
    }
  }

  pending
}

// Order 1 doesn't need the row sums, but they're still the best value for a blank time.
fn Solver.row_sums(self) -> List<Condition> {
  var sums = List<Condition>()
  for stage in 0..@table.stage_count {
    if @max_order() > 1 or @table.value(:c(stage)) is none { sums.push(:row_sum(stage)) }
  }

  sums
}

fn Solver.max_order(self) -> Int { @table.orders.max() else panic("the table claims an order") }

// The conditions of the next order, or none if it isn't claimed or nothing is left to solve for.
fn Solver.next_conditions(self, edit generator: Generator) -> List<Condition>? {
  if generator.order() >= @max_order() or @free.is_empty() { return none }

  level = generator.next()
  var next = List<Condition>()
  for row, claimed in @table.orders {
    if generator.order() <= claimed { next.extend(level.map(tree => Condition.tree(row, tree))) }
  }

  next
}

Solver is Eliminator {
  fn progress(self) -> read Solver { self }

  fn impose_linear(edit self, pending: [Condition]) -> List<Condition> {
    var nonlinear = List<Condition>()
    for condition in pending {
      if @residual(condition) is some(equation) {
        @impose(equation)
      } else {
        nonlinear.push(condition)
      }
    }

    nonlinear
  }
}

// Makes the expression zero.
fn Solver.impose(edit self, equation: Linear) {
  if equation.is_zero() { return }
  if equation.is_constant() { fail DeadEnd.no_values }

  // Blanks go first, so that what stays free is a suspect entry, which keeps its written value.
  candidates = equation.unknowns()
  pivot = candidates.first_where(place => @table.value(place) is none) else candidates[0]
  @eliminate(pivot, equation)
  for _, edit value in @unknowns { value.reduce() }
  if @mistake is some(place) and @is_settled_as_written(place) { fail DeadEnd.guess_is_right }
}

fn Solver.eliminate(edit self, pivot: Place, equation: Linear) {
  changes_matrix =
    @unknowns.any((place, value) => place is :a(_, _) and value.unknowns().has(pivot))
  for _, edit value in @unknowns { value.eliminate(pivot, equation) }
  @free.retain(place => place != pivot)
  @rows.clear()
  if changes_matrix { @factors.clear() }
}

fn Solver.is_settled_as_written(self, place: Place) -> Bool {
  @unknowns[place].is_constant() and @table.value(place) == @unknowns[place].constant()
}

// The condition's left side minus its right, or none if that isn't linear.
fn Solver.residual(edit self, condition: Condition) -> Linear? {
  (row, tree, right) = match condition {
    :row_sum(stage) => (Row.a(stage), Tree.root, @entry(:c(stage)))
    :tree(row, tree) => (Row.b(row), tree, Linear.of(conditions.target(tree)))
  }

  :linear(left) = @dot(row, @stage_weights(tree)) else return none
  var difference = left
  difference.add_multiple(Fraction.whole(-1), right)
  difference
}

fn Solver.stage_weights(edit self, tree: Tree) -> List<Term> {
  :graft(stem, branch) = tree else return List.filled(@table.stage_count, Term.whole(1))
  stem_weights = @stage_weights(stem)
  if not @factors.has(branch.value) {
    branch_weights = @stage_weights(branch)
    @factors[branch.value] = List.filled_by(@table.stage_count, stage => {
      var sum = @dot(:a(stage), branch_weights)
      if edit sum is :linear(value) {
        if @precision is some(precision) { value.trim(precision) } else { value.reduce() }
      }

      sum
    })
  }

  factor = @factors[branch.value]
  List.filled_by(@table.stage_count, stage => stem_weights[stage].times(factor[stage], @products))
}

fn Solver.dot(edit self, row: Row, weights: [Term]) -> Term {
  if not @rows.has(row) {
    @rows[row] = List.filled_by(@table.stage_count, at => {
      var entry = @entry(row.place(at))
      @shorten(edit entry)
      Term.linear(entry)
    })
  }

  linear.dot(@rows[row], weights, @products)
}

fn Solver.shorten(self, edit value: Linear) {
  if @precision is some(precision) { value.round(precision.scale) } else { value.reduce() }
}

fn Solver.entry(self, place: Place) -> Linear {
  if @unknowns.get(place) is some(value) { return value }
  Linear.of(@table.value(place) else panic("every blank is an unknown"))
}
