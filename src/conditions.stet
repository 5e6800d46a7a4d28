// Tests a Runge-Kutta method against its order conditions.
part measure, weigher, proofs/measure, proofs/weigher

import big { Integer }
import ./fraction { Fraction, exact_quotient }
import ./theory { condition_holds, exactly, has_order, is_ratio, stage_weight, weighted_sum }
import ./trees { Generator, Tree, node_count }

// One method: its stage times c, its square matrix a and its weights b.
pub data Method { c: List<Fraction>, a: List<List<Fraction>>, b: List<Fraction> }
  where c.size == b.size, a.size == b.size, every row in a { row.size == b.size }

// A tree whose condition doesn't hold, and what its left side came to.
pub data TreeFailure { tree: Tree, found: Fraction }

// A stage whose time isn't the sum of its row. Stages count from 0.
pub data RowFailure { stage: Int, sum: Fraction }

pub data Verdict {
  order: Int,
  tree_order: Int,                   // the order if the row sums are ignored
  tree_counts: List<Int>,            // how many trees were tried at each order, from 1 up
  tree_failures: List<TreeFailure>,  // all that fail at the order after tree_order
  row_failures: List<RowFailure>,
}

// Tries one order after another until a condition fails. One always does, since s stages can't
// reach an order above 2s.
pub fn check(method: Method) -> Verdict {
  // Every order up to the one that's reported holds, and no higher one does.
  claim every order: Int { has_order(method, order) == (order <= result.order) }
  claim theory.trees_hold(method, result.tree_order)

  // Each failure is real, and no failure of a lower order was passed over.
  claim every failure in result.tree_failures {
    is_true_failure(method, failure) and node_count(failure.tree) == result.tree_order + 1
  }

  // No failing tree of that order is left out or listed twice, however its branches are written.
  claim every tree: Tree {
    if node_count(tree) == result.tree_order + 1 {
      result.tree_failures.count(failure => trees.is_same_tree(tree, failure.tree))
        == if condition_holds(method, tree) { 0 } else { 1 }
    }
  }

  // Each order up to that one has a count, which is its number of rooted trees.
  claim result.tree_counts.size == result.tree_order + 1
  claim every index, count in result.tree_counts { trees.is_tree_count(count, index + 1) }
  claim are_row_failures(method, result.row_failures)

  row_failures = find_row_failures(method)
  var weigher = Weigher.new(method), generator = Generator.new(), tree_counts = List<Int>()
  loop {
    // Every tree of the sizes so far holds, in whatever sequence its branches are written.
    invariant theory.trees_hold(method, generator.order())

    tree_order = generator.order()
    level = generator.next()
    tree_counts.push(level.size)
    tree_failures = weigher.find_failures(level)
    if not tree_failures.is_empty() {
      prove not condition_holds(method, tree_failures[0].tree)
      proof failures_are_listed_once(method, level, tree_order + 1, tree_failures)

      // Stage times play no part in order 1.
      order = if row_failures.is_empty() { tree_order } else { min(tree_order, 1) }
      return Verdict { order, tree_order, tree_counts, tree_failures, row_failures }
    }

    proof theory.level_is_enough(method, level, generator.order())
  }
}

pub spec fn is_true_failure(method: Method, failure: TreeFailure) -> Bool {
  not condition_holds(method, failure.tree)
    and theory.equals(weighted_sum(method, method.b, failure.tree), failure.found)
}

// The list has just the stages whose times are wrong, each once and from the top down, with the
// true sums of their rows.
spec fn are_row_failures(method: Method, failures: [RowFailure]) -> Bool {
  failures.map(failure => failure.stage)
      == range_list(0, method.a.size).filter(stage => not theory.row_sum_holds(method, stage))
    and every failure in failures {
      method.a.get(failure.stage) is some(row) and theory.equals(theory.row_sum(row), failure.sum)
    }
}

// The right side of a tree's condition: one over its density.
pub fn target(tree: Tree) -> Fraction {
  // It's the number that a left side has to equal, for the condition that's checked to hold.
  claim every method: Method {
    condition_holds(method, tree) == theory.equals(weighted_sum(method, method.b, tree), result)
  }

  Fraction.ratio(Integer.from_int(1), tree.density())
}

fn find_row_failures(method: Method) -> List<RowFailure> {
  claim result.is_empty() == theory.row_sums_hold(method)
  claim are_row_failures(method, result)

  var failures = List<RowFailure>()
  for stage, row in method.a {
    invariant failures.map(failure => failure.stage)
      == range_list(0, stage).filter(done => not theory.row_sum_holds(method, done))

    sum = total(row)
    proof theory.ratios_compare(
      theory.row_sum(row),
      sum.numerator.value(),
      sum.denominator.value(),
      method.c[stage].numerator.value(),
      method.c[stage].denominator.value(),
    )
    if not sum.equals(method.c[stage]) { failures.push(RowFailure { stage, sum }) }
  }

  failures
}

fn total(row: [Fraction]) -> Fraction {
  claim theory.equals(theory.row_sum(row), result)

  var sum = Fraction.whole(0)
  for at, entry in row {
    next = sum.add(entry)
    proof theory.fractions_add(theory.row_sum(row[..at]), sum, entry, next)
    sum = next
  }

  sum
}
