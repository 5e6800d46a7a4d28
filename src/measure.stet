// Measures a method's errors exactly, and holds them to a bound.
part of conditions

// An order is confirmed if its conditions hold exactly, and only met if they're within the bound.
pub type Outcome = confirmed | met | not_met

// An error is the value found minus the value wanted.
pub data TreeError { tree: Tree, error: Fraction }

pub data Measurement {
  outcome: Outcome,
  row_errors: List<Fraction>,     // one for each stage
  levels: List<List<TreeError>>,  // the trees of each order, from 1 up
}

// Stops at the claimed order, or at the first that has a tree whose error is beyond the bound.
pub fn measure(method: Method, claimed: Int, bound: Fraction) -> Measurement {
  proved require bound.numerator.value() > 0
  claim (result.outcome != :not_met) == theory.meets_order(method, claimed, bound)

  // No bound gets an order confirmed, or keeps it from being confirmed.
  claim (result.outcome == :confirmed) == has_order(method, claimed)

  claim are_row_errors(method, result.row_errors)
  claim every index, errors in result.levels { are_tree_errors(method, index + 1, errors) }

  row_errors = find_row_errors(method)
  var weigher = Weigher.new(method), generator = Generator.new()
  var levels = List<List<TreeError>>(), is_exact = true
  while generator.order() < claimed {
    invariant levels.size == generator.order() <= max(claimed, 0)
    invariant theory.trees_are_within(method, generator.order(), bound)
    invariant is_exact == theory.trees_hold(method, generator.order())

    level = generator.next()
    errors = weigher.find_errors(level)
    proof errors_decide_level(method, level, generator.order(), errors, bound)
    is_exact = is_exact and errors.all(found => found.error.is_zero())
    is_within = errors.all(found => found.error.is_within(bound))
    levels.push(errors)
    if not is_within { return Measurement { outcome: :not_met, row_errors, levels } }
  }

  // Stage times play no part in order 1.
  proof errors_decide_rows(method, row_errors, bound)
  outcome: Outcome = if claimed > 1 and not row_errors.all(error => error.is_within(bound)) {
    :not_met
  } else if is_exact and (claimed < 2 or row_errors.all(error => error.is_zero())) {
    :confirmed
  } else {
    :met
  }

  Measurement { outcome, row_errors, levels }
}

spec fn are_row_errors(method: Method, errors: [Fraction]) -> Bool {
  errors.size == method.a.size and every stage, error in errors {
    theory.equals(theory.row_error(method.a[stage], method.c[stage]), error)
  }
}

// The list has each rooted tree of this order once, with its true error.
spec fn are_tree_errors(method: Method, order: Int, errors: [TreeError]) -> Bool {
  trees.lists_each_once(errors.map(found => found.tree), order) and are_true_errors(method, errors)
}

spec fn are_true_errors(method: Method, errors: [TreeError]) -> Bool {
  every found in errors {
    theory.equals(theory.tree_error(method, found.tree), found.error)
  }
}

fn find_row_errors(method: Method) -> List<Fraction> {
  claim are_row_errors(method, result)

  var errors = List<Fraction>()
  for stage, row in method.a {
    (sum, time) = (total(row), method.c[stage])
    error = sum.sub(time)
    proof theory.fractions_subtract(theory.row_sum(row), sum, exactly(time), time, error)
    errors.push(error)
  }

  errors
}

fn Weigher.find_errors(edit self, level: [Tree]) -> List<TreeError> {
  claim @method == old @method
  claim result.map(found => found.tree) == level and are_true_errors(@method, result)

  var errors = List<TreeError>()
  for tree in level { errors.push(TreeError { tree, error: @error(tree) }) }
  errors
}

fn Weigher.error(edit self, tree: Tree) -> Fraction {
  claim @method == old @method and theory.equals(theory.tree_error(@method, tree), result)

  failure = @failure(tree) else return Fraction.whole(0)
  wanted = target(tree)
  error = failure.found.sub(wanted)
  spec left = weighted_sum(@method, @method.b, tree)
  proof theory.fractions_subtract(left, failure.found, theory.right_side(tree), wanted, error)
  error
}
