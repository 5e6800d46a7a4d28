// Why one condition for each rooted tree is enough, and the algebra of fractions that the checker's
// proof needs.
part of theory

proof fn inserting_is_grafting(method: Method, tree: Tree, branch: Tree, stage: Int) {
  claim stage_weight(method, trees.inserted(tree, branch), stage)
    == stage_weight(method, trees.grafted(tree, branch), stage)

  if tree is :graft(stem, _) { inserting_is_grafting(method, stem, branch, stage) }
}

proof fn form_keeps_weight(method: Method, tree: Tree, stage: Int) {
  decreases (node_count(tree), 0)
  claim stage_weight(method, trees.canonical(tree), stage) == stage_weight(method, tree, stage)

  if tree is :graft(stem, branch) {
    inserting_is_grafting(method, trees.canonical(stem), trees.canonical(branch), stage)
    form_keeps_weight(method, stem, stage)
    if method.a.get(stage) is some(row) { form_keeps_sum(method, row, branch) }
  }
}

proof fn form_keeps_sum(method: Method, row: [Fraction], tree: Tree) {
  decreases (node_count(tree), row.size + 1)
  claim weighted_sum(method, row, trees.canonical(tree)) == weighted_sum(method, row, tree)

  if row.size > 0 {
    form_keeps_sum(method, row[..row.size - 1], tree)
    form_keeps_weight(method, tree, row.size - 1)
  }
}

pub proof fn same_trees_have_one_condition(method: Method, a: Tree, b: Tree) {
  claim if trees.is_same_tree(a, b) { condition_holds(method, a) == condition_holds(method, b) }

  trees.same_trees_have_one_form(a, b)
  form_keeps_sum(method, method.b, a)
  trees.form_keeps_density(a)

  // The other tree has the same form, and so the same two sides.
  form_keeps_sum(method, method.b, b)
  trees.form_keeps_density(b)
}

pub proof fn level_is_enough(method: Method, level: [Tree], order: Int) {
  require trees.is_level(level, order), trees_hold(method, order - 1)
  require every tree in level { condition_holds(method, tree) }
  claim trees_hold(method, order)

  prove every tree: Tree {
    if node_count(tree) == order { condition_holds(method, tree) }
  } by {
    trees.level_has_each_once(level, order, tree)
    prove condition_holds(method, trees.canonical(tree))
    form_keeps_sum(method, method.b, tree)
    trees.form_keeps_density(tree)
  }
}

pub proof fn level_is_enough_within(method: Method, level: [Tree], order: Int, bound: Fraction) {
  require trees.is_level(level, order), trees_are_within(method, order - 1, bound)
  require every tree in level { is_within(tree_error(method, tree), bound) }
  claim trees_are_within(method, order, bound)

  prove every tree: Tree {
    if node_count(tree) == order { is_within(tree_error(method, tree), bound) }
  } by {
    trees.level_has_each_once(level, order, tree)
    prove is_within(tree_error(method, trees.canonical(tree)), bound)
    form_keeps_sum(method, method.b, tree)
    trees.form_keeps_density(tree)
  }
}

pub proof fn ratios_multiply(x: Ratio, p: Int, q: Int, y: Ratio, r: Int, s: Int) {
  require is_ratio(x, p, q), is_ratio(y, r, s)
  claim is_ratio(times(x, y), p * r, q * s)
}

pub proof fn ratios_add(x: Ratio, p: Int, y: Ratio, r: Int, bottom: Int) {
  require is_ratio(x, p, bottom), is_ratio(y, r, bottom)
  claim is_ratio(plus(x, y), p + r, bottom)
}

pub proof fn ratios_compare(x: Ratio, p: Int, q: Int, r: Int, s: Int) {
  require is_ratio(x, p, q), s > 0
  claim is_ratio(x, r, s) == (p * s == r * q)
}

pub proof fn fractions_add(x: Ratio, a: Fraction, b: Fraction, sum: Fraction) {
  spec top = plus(exactly(a), exactly(b)).top
  spec bottom = plus(exactly(a), exactly(b)).bottom

  require equals(x, a), sum.is_ratio(top, bottom)

  claim equals(plus(x, exactly(b)), sum)
}

pub proof fn fractions_subtract(x: Ratio, a: Fraction, y: Ratio, b: Fraction, found: Fraction) {
  spec exact = minus(exactly(a), exactly(b))

  require equals(x, a), equals(y, b), found.is_ratio(exact.top, exact.bottom)

  claim equals(minus(x, y), found)

  ratios_compare(minus(x, y), exact.top, exact.bottom, exactly(found).top, exactly(found).bottom)
}

pub spec fn errors_agree(x: Ratio, error: Fraction, bound: Fraction) -> Bool {
  is_within(x, bound) == is_within(exactly(error), bound) and (x.top == 0) == error.is_ratio(0, 1)
}

pub proof fn equal_errors_agree(x: Ratio, error: Fraction, bound: Fraction) {
  require equals(x, error)
  claim errors_agree(x, error, bound)
}
