// Why the errors that were measured settle every condition.
part of conditions

proof fn errors_decide_level(
  method: Method,
  level: [Tree],
  order: Int,
  errors: [TreeError],
  bound: Fraction,
) {
  require trees.is_level(level, order), theory.trees_are_within(method, order - 1, bound)
  require errors.map(found => found.tree) == level, are_true_errors(method, errors)
  claim theory.trees_are_within(method, order, bound)
    == every found in errors { theory.is_within(exactly(found.error), bound) }
  claim theory.trees_hold(method, order)
    == (theory.trees_hold(method, order - 1)
      and every found in errors { found.error.is_ratio(0, 1) })

  prove every found in errors {
    theory.errors_agree(theory.tree_error(method, found.tree), found.error, bound)
  } by {
    theory.equal_errors_agree(theory.tree_error(method, found.tree), found.error, bound)
  }

  prove every found in errors { level.has(found.tree) and node_count(found.tree) == order }

  if every found in errors { theory.is_within(exactly(found.error), bound) } {
    theory.level_is_enough_within(method, level, order, bound)
  }

  if theory.trees_hold(method, order - 1) and every found in errors { found.error.is_ratio(0, 1) } {
    theory.level_is_enough(method, level, order)
  }
}

proof fn errors_decide_rows(method: Method, errors: [Fraction], bound: Fraction) {
  require are_row_errors(method, errors)
  claim theory.row_sums_are_within(method, bound)
    == every error in errors { theory.is_within(exactly(error), bound) }
  claim theory.row_sums_hold(method) == every error in errors { error.is_ratio(0, 1) }

  prove every stage, error in errors {
    theory.errors_agree(theory.row_error(method.a[stage], method.c[stage]), error, bound)
  } by {
    theory.equal_errors_agree(theory.row_error(method.a[stage], method.c[stage]), error, bound)
  }
}
