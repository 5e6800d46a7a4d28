// Tests a Runge-Kutta method against its order conditions.
import big { Integer }
import ./fraction { Fraction, exact_quotient }
import ./trees { Generator, Tree }

// One method: its stage times c, its square matrix a and its weights b.
pub data Method { c: List<Fraction>, a: List<List<Fraction>>, b: List<Fraction> }
  where c.size == b.size, a.size == b.size, every row in a { row.size == b.size }

// A tree whose condition doesn't hold, and what its left side came to.
pub data TreeFailure { tree: Tree, found: Fraction }

// A stage whose time isn't the sum of its row. Stages count from 0.
pub data RowFailure { stage: Int, sum: Fraction }

pub data Verdict {
  order: Int,
  tree_order: Int,                   // the order if the row sums are ignored
  tree_counts: List<Int>,            // how many trees were tried at each order, from 1 up
  tree_failures: List<TreeFailure>,  // all that fail at the order after tree_order
  row_failures: List<RowFailure>,
}

// Tries one order after another until a condition fails. One always does, since s stages can't
// reach an order above 2s.
pub fn check(method: Method) -> Verdict {
  row_failures = find_row_failures(method)
  var weigher = Weigher.new(method), generator = Generator.new(), tree_counts = List<Int>()
  loop {
    tree_order = generator.order()
    level = generator.next()
    tree_counts.push(level.size)
    tree_failures = weigher.find_failures(level)
    if not tree_failures.is_empty() {
      // Stage times play no part in order 1.
      order = if row_failures.is_empty() { tree_order } else { min(tree_order, 1) }
      return Verdict { order, tree_order, tree_counts, tree_failures, row_failures }
    }
  }
}

// The right side of a tree's condition: one over its density.
pub fn target(tree: Tree) -> Fraction { Fraction.ratio(Integer.from_int(1), tree.density()) }

fn find_row_failures(method: Method) -> List<RowFailure> {
  var failures = List<RowFailure>()
  for stage, row in method.a {
    sum = total(row)
    if not sum.equals(method.c[stage]) { failures.push(RowFailure { stage, sum }) }
  }

  failures
}

fn total(row: [Fraction]) -> Fraction {
  var sum = Fraction.whole(0)
  for entry in row { sum = sum.add(entry) }
  sum
}

// Fractions over one denominator. Sums of their products need no greatest common divisors, which
// would take most of the time.
data Vector { tops: List<Integer>, bottom: Integer }

fn Vector.of(row: [Fraction], bottom: Integer) -> Vector {
  var tops = List<Integer>()
  for entry in row {
    tops.push(exact_quotient(entry.numerator.mul(bottom), entry.denominator))
  }

  Vector { tops, bottom }
}

fn Vector.times(self, other: Vector) -> Vector {
  var tops = List<Integer>()
  for at, top in @tops { tops.push(top.mul(other.tops[at])) }
  Vector { tops, bottom: @bottom.mul(other.bottom) }
}

// The numerator of the dot product, whose denominator is the product of the two bottoms.
fn Vector.dot(self, other: Vector) -> Integer {
  var sum = Integer.from_int(0)
  for at, top in @tops { sum = sum.add(top.mul(other.tops[at])) }
  sum
}

fn common_denominator(rows: [List<Fraction>]) -> Integer {
  var common = Integer.from_int(1)
  for row in rows {
    for entry in row {
      common = common.mul(Fraction.ratio(common, entry.denominator).denominator)
    }
  }

  common
}

// Works out the left sides of one method's conditions.
type Weigher {
  a: List<Vector>,
  a_bottom: Integer,
  b: Vector,
  factors: Map<Tree, Vector>,  // what each branch so far multiplies the stage weights by
}

fn Weigher.new(method: Method) -> Weigher {
  a_bottom = common_denominator(method.a)
  var a = List<Vector>()
  for row in method.a { a.push(Vector.of(row, a_bottom)) }
  Weigher { a, a_bottom, b: Vector.of(method.b, common_denominator([method.b])), factors: Map() }
}

fn Weigher.stage_weights(edit self, tree: Tree) -> Vector {
  :graft(stem, branch) = tree else return Vector {
    tops: List.filled(@a.size, Integer.from_int(1)),
    bottom: Integer.from_int(1),
  }

  if not @factors.has(branch.value) {
    branch_weights = @stage_weights(branch)
    @factors[branch.value] = @apply_matrix(branch_weights)
  }

  factor = @factors[branch.value]
  @stage_weights(stem).times(factor)
}

fn Weigher.apply_matrix(self, weights: Vector) -> Vector {
  var tops = List<Integer>()
  for row in @a { tops.push(row.dot(weights)) }
  Vector { tops, bottom: @a_bottom.mul(weights.bottom) }
}

// Returns the left side of the tree's condition, unless the condition holds.
fn Weigher.mismatch(edit self, tree: Tree) -> Fraction? {
  weights = @stage_weights(tree)
  top = @b.dot(weights)
  bottom = @b.bottom.mul(weights.bottom)
  if top.mul(tree.density()).compare(bottom) == 0 { none } else { Fraction.ratio(top, bottom) }
}

fn Weigher.find_failures(edit self, level: [Tree]) -> List<TreeFailure> {
  var failures = List<TreeFailure>()
  for tree in level {
    if @mismatch(tree) is some(found) { failures.push(TreeFailure { tree, found }) }
  }

  failures
}
