// Works out the left sides of the conditions in whole numbers.
part of conditions

// Fractions over one denominator. Sums of their products need no greatest common divisors, which
// would take most of the time.
data Vector { tops: List<Integer>, bottom: Integer }

fn Vector.of(row: [Fraction], bottom: Integer) -> Vector {
  proved require bottom.value() > 0
  claim result.is_row(row) and result.bottom == bottom

  var tops = List<Integer>()
  for entry in row {
    tops.push(exact_quotient(entry.numerator.mul(bottom), entry.denominator))
  }

  Vector { tops, bottom }
}

fn Vector.times(self, other: Vector) -> Vector {
  claim result.tops.size == @tops.size
  claim result.bottom.value() == @bottom.value() * other.bottom.value()
  claim if other.tops.size == @tops.size {
    every at in 0..@tops.size {
      result.tops[at].value() == @tops[at].value() * other.tops[at].value()
    }
  }

  var tops = List<Integer>()
  for at, top in @tops { tops.push(top.mul(other.tops[at])) }
  Vector { tops, bottom: @bottom.mul(other.bottom) }
}

// The numerator of the dot product, whose denominator is the product of the two bottoms.
fn Vector.dot(self, other: Vector) -> Integer {
  proved require @tops.size == other.tops.size
  claim result.value() == dot_product(@tops, other.tops, @tops.size)

  var sum = Integer.from_int(0)
  for at, top in @tops { sum = sum.add(top.mul(other.tops[at])) }

  sum
}

fn common_denominator(rows: [List<Fraction>]) -> Integer {
  claim result.value() > 0

  var common = Integer.from_int(1)
  for row in rows {
    invariant common.value() > 0

    for entry in row {
      common = common.mul(Fraction.ratio(common, entry.denominator).denominator)
    }
  }

  common
}

// A method, in the form that its conditions are worked out in.
type Weigher {
  method: Method,
  a: List<Vector>,
  a_bottom: Integer,
  b: Vector,
  factors: Map<Tree, Vector>,  // what each branch so far multiplies the stage weights by
}
  claim @a.size == @method.a.size and @a_bottom.value() > 0 and @b.is_row(@method.b)
  claim every at in 0..@a.size { @a[at].is_row(@method.a[at]) and @a[at].bottom == @a_bottom }
  claim every branch, factor in @factors { factor.is_factor(@method, branch) }

fn Weigher.new(method: Method) -> Weigher {
  claim result.method == method

  a_bottom = common_denominator(method.a)
  var a = List<Vector>()
  for row in method.a { a.push(Vector.of(row, a_bottom)) }
  b = Vector.of(method.b, common_denominator([method.b]))
  Weigher { method, a, a_bottom, b, factors: Map() }
}

fn Weigher.stage_weights(edit self, tree: Tree) -> Vector {
  claim @method == old @method and result.is_weights(@method, tree)

  :graft(stem, branch) = tree else return Vector {
    tops: List.filled(@a.size, Integer.from_int(1)),
    bottom: Integer.from_int(1),
  }

  stem_weights = @stage_weights(stem)
  if not @factors.has(branch.value) {
    branch_weights = @stage_weights(branch)
    @factors[branch.value] = @factor(branch, branch_weights)
  }

  factor = @factors[branch.value]
  weights = stem_weights.times(factor)
  prove every at in 0..@a.size { weights.has_at(at, stage_weight(@method, tree, at)) } by {
    theory.ratios_multiply(
      stage_weight(@method, stem, at),
      stem_weights.tops[at].value(),
      stem_weights.bottom.value(),
      weighted_sum(@method, @method.a[at], branch),
      factor.tops[at].value(),
      factor.bottom.value(),
    )
  }

  weights
}

// Multiplies a branch's own stage weights by the matrix.
fn Weigher.factor(self, branch: Tree, weights: Vector) -> Vector {
  proved require weights.is_weights(@method, branch)
  claim result.is_factor(@method, branch)

  bottom = @a_bottom.mul(weights.bottom)
  var tops = List<Integer>()
  for at, row in @a {
    invariant tops.size == at
    invariant every done in 0..at {
      is_ratio(weighted_sum(@method, @method.a[done], branch), tops[done].value(), bottom.value())
    }

    proof dot_is_weighted_sum(@method, @method.a[at], branch, row, weights, @a.size)
    tops.push(row.dot(weights))
  }

  Vector { tops, bottom }
}

// Returns none if the tree's condition holds.
fn Weigher.failure(edit self, tree: Tree) -> TreeFailure? {
  claim @method == old @method
  claim (result is none) == condition_holds(@method, tree)
  claim if result is some(failure) { failure.tree == tree and is_true_failure(@method, failure) }

  weights = @stage_weights(tree)
  top = @b.dot(weights)
  bottom = @b.bottom.mul(weights.bottom)
  spec left = weighted_sum(@method, @method.b, tree)
  proof dot_is_weighted_sum(@method, @method.b, tree, @b, weights, @a.size)
  proof theory.ratios_compare(left, top.value(), bottom.value(), 1, trees.density_of(tree))
  if top.mul(tree.density()).compare(bottom) == 0 { return none }

  TreeFailure { tree, found: Fraction.ratio(top, bottom) }
}

fn Weigher.find_failures(edit self, level: [Tree]) -> List<TreeFailure> {
  claim @method == old @method
  claim every failure in result {
    level.has(failure.tree) and is_true_failure(@method, failure)
  }

  claim if result.is_empty() {
    every tree in level { condition_holds(@method, tree) }
  }

  claim result.map(failure => failure.tree) == failing_trees(@method, level)

  var failures = List<TreeFailure>()
  for tree in level {
    if @failure(tree) is some(failure) { failures.push(failure) }
  }

  failures
}
