// What it means for a method to have an order, in Butcher's terms. Only claims use this. It shares
// no arithmetic with the code, and it covers every tree, whether or not the generator lists it.
part proofs/theory

import ./conditions { Method }
import ./fraction { Fraction }
import ./trees { Tree, node_count }

// A fraction of unlimited integers, which is never reduced.
pub spec data Ratio { top: Int, bottom: Int }

pub spec fn exactly(number: Fraction) -> Ratio {
  Ratio { top: number.numerator.value(), bottom: number.denominator.value() }
}

pub spec fn plus(x: Ratio, y: Ratio) -> Ratio {
  Ratio { top: x.top * y.bottom + y.top * x.bottom, bottom: x.bottom * y.bottom }
}

pub spec fn times(x: Ratio, y: Ratio) -> Ratio {
  Ratio { top: x.top * y.top, bottom: x.bottom * y.bottom }
}

// Whether x equals top/bottom.
pub spec fn is_ratio(x: Ratio, top: Int, bottom: Int) -> Bool {
  x.bottom > 0 and bottom > 0 and x.top * bottom == top * x.bottom
}

// A lone root weighs 1 at each stage i. Each branch multiplies that by the sum over j of a[i][j]
// times the branch's own weight at stage j.
pub spec fn stage_weight(method: Method, tree: Tree, stage: Int) -> Ratio {
  decreases (node_count(tree), 0)

  :graft(stem, branch) = tree else return Ratio { top: 1, bottom: 1 }
  row = method.a.get(stage) else return Ratio { top: 1, bottom: 1 }
  times(stage_weight(method, stem, stage), weighted_sum(method, row, branch))
}

// The sum over j of row[j] times the tree's weight at stage j.
pub spec fn weighted_sum(method: Method, row: [Fraction], tree: Tree) -> Ratio {
  decreases (node_count(tree), row.size + 1)

  if row.size == 0 { return Ratio { top: 0, bottom: 1 } }
  last = row.size - 1
  plus(
    weighted_sum(method, row[..last], tree),
    times(exactly(row[last]), stage_weight(method, tree, last)),
  )
}

pub spec fn condition_holds(method: Method, tree: Tree) -> Bool {
  is_ratio(weighted_sum(method, method.b, tree), 1, trees.density_of(tree))
}

pub spec fn row_sum(row: [Fraction]) -> Ratio {
  if row.size == 0 { return Ratio { top: 0, bottom: 1 } }
  plus(row_sum(row[..row.size - 1]), exactly(row[row.size - 1]))
}

pub spec fn equals(x: Ratio, number: Fraction) -> Bool {
  is_ratio(x, number.numerator.value(), number.denominator.value())
}

pub spec fn row_sum_holds(method: Method, stage: Int) -> Bool {
  0 <= stage < method.a.size and equals(row_sum(method.a[stage]), method.c[stage])
}

pub spec fn row_sums_hold(method: Method) -> Bool {
  every stage in 0..method.a.size { row_sum_holds(method, stage) }
}

pub spec fn trees_hold(method: Method, order: Int) -> Bool {
  every tree: Tree {
    if node_count(tree) <= order { condition_holds(method, tree) }
  }
}

pub spec fn has_order(method: Method, order: Int) -> Bool {
  trees_hold(method, order) and (order < 2 or row_sums_hold(method))
}

pub spec fn minus(x: Ratio, y: Ratio) -> Ratio { plus(x, Ratio { top: -y.top, bottom: y.bottom }) }

pub spec fn right_side(tree: Tree) -> Ratio { Ratio { top: 1, bottom: trees.density_of(tree) } }

pub spec fn tree_error(method: Method, tree: Tree) -> Ratio {
  minus(weighted_sum(method, method.b, tree), right_side(tree))
}

pub spec fn row_error(row: [Fraction], time: Fraction) -> Ratio {
  minus(row_sum(row), exactly(time))
}

// Whether the error's size is at most the bound.
pub spec fn is_within(error: Ratio, bound: Fraction) -> Bool {
  limit = exactly(bound)
  error.bottom > 0 and max(error.top, -error.top) * limit.bottom <= limit.top * error.bottom
}

pub spec fn row_sums_are_within(method: Method, bound: Fraction) -> Bool {
  every stage in 0..method.a.size {
    is_within(row_error(method.a[stage], method.c[stage]), bound)
  }
}

pub spec fn trees_are_within(method: Method, order: Int, bound: Fraction) -> Bool {
  every tree: Tree {
    if node_count(tree) <= order { is_within(tree_error(method, tree), bound) }
  }
}

pub spec fn meets_order(method: Method, order: Int, bound: Fraction) -> Bool {
  trees_are_within(method, order, bound) and (order < 2 or row_sums_are_within(method, bound))
}
