// Which fractions the weigher's whole numbers stand for, and why it lists each failure once.
part of conditions

spec fn Vector.has_at(self, at: Int, value: theory.Ratio) -> Bool {
  0 <= at < @tops.size and is_ratio(value, @tops[at].value(), @bottom.value())
}

spec fn Vector.is_row(self, row: [Fraction]) -> Bool {
  @tops.size == row.size
    and @bottom.value() > 0
    and every at in 0..row.size { @has_at(at, exactly(row[at])) }
}

spec fn Vector.is_weights(self, method: Method, tree: Tree) -> Bool {
  @tops.size == method.a.size
    and @bottom.value() > 0
    and every at in 0..method.a.size { @has_at(at, stage_weight(method, tree, at)) }
}

spec fn Vector.is_factor(self, method: Method, branch: Tree) -> Bool {
  @tops.size == method.a.size
    and @bottom.value() > 0
    and every at in 0..method.a.size { @has_at(at, weighted_sum(method, method.a[at], branch)) }
}

spec fn dot_product(xs: [Integer], ys: [Integer], count: Int) -> Int {
  if not 0 < count <= min(xs.size, ys.size) { return 0 }
  dot_product(xs, ys, count - 1) + xs[count - 1].value() * ys[count - 1].value()
}

proof fn dot_is_weighted_sum(
  method: Method,
  row: [Fraction],
  tree: Tree,
  x: Vector,
  y: Vector,
  count: Int,
) {
  require x.is_row(row),
    y.is_weights(method, tree),
    0 <= count <= row.size,
    row.size == method.a.size
  decreases count
  claim is_ratio(
    weighted_sum(method, row[..count], tree),
    dot_product(x.tops, y.tops, count),
    x.bottom.value() * y.bottom.value(),
  )

  if count > 0 {
    last = count - 1
    (entry, weight) = (exactly(row[last]), stage_weight(method, tree, last))
    dot_is_weighted_sum(method, row, tree, x, y, last)
    theory.ratios_multiply(
      entry,
      x.tops[last].value(),
      x.bottom.value(),
      weight,
      y.tops[last].value(),
      y.bottom.value(),
    )
    theory.ratios_add(
      weighted_sum(method, row[..last], tree),
      dot_product(x.tops, y.tops, last),
      theory.times(entry, weight),
      x.tops[last].value() * y.tops[last].value(),
      x.bottom.value() * y.bottom.value(),
    )
  }
}

spec fn failing_trees(method: Method, level: [Tree]) -> [Tree] {
  level.filter(tree => not condition_holds(method, tree))
}

proof fn failing_copies(method: Method, level: [Tree], tree: Tree) {
  claim failing_trees(method, level).count(listed => trees.is_same_tree(tree, listed))
    == if condition_holds(method, tree) {
      0
    } else {
      level.count(listed => trees.is_same_tree(tree, listed))
    }

  if level.last() is some(last) {
    failing_copies(method, level[..level.size - 1], tree)
    theory.same_trees_have_one_condition(method, tree, last)
  }
}

proof fn failures_are_listed_once(
  method: Method,
  level: [Tree],
  order: Int,
  failures: [TreeFailure],
) {
  require trees.lists_each_once(level, order)
  require failures.map(failure => failure.tree) == failing_trees(method, level)
  claim every tree: Tree {
    if node_count(tree) == order {
      failures.count(failure => trees.is_same_tree(tree, failure.tree))
        == if condition_holds(method, tree) { 0 } else { 1 }
    }
  } by {
    failing_copies(method, level, tree)
  }
}
