// Why each rooted tree is generated exactly once. Sorting a tree's branches, at every node, gives
// its canonical form. The generator lists each canonical form once, and a tree is the same as its
// own canonical form and no other.
part of trees

spec fn sorts_before(a: Tree, b: Tree) -> Bool {
  :graft(b_stem, b_branch) = b else return false
  :graft(a_stem, a_branch) = a else return true
  if a_branch == b_branch { sorts_before(a_stem, b_stem) } else { sorts_before(a_branch, b_branch) }
}

proof fn sorting_is_total(a: Tree, b: Tree) {
  claim if a == b { not sorts_before(a, b) } else { sorts_before(a, b) != sorts_before(b, a) }

  if a is :graft(a_stem, a_branch) and b is :graft(b_stem, b_branch) {
    sorting_is_total(a_stem, b_stem)
    sorting_is_total(a_branch, b_branch)
  }
}

proof fn sorting_is_transitive(a: Tree, b: Tree, c: Tree) {
  claim if sorts_before(a, b) and sorts_before(b, c) { sorts_before(a, c) }

  if a is :graft(a_stem, a_branch)
      and b is :graft(b_stem, b_branch)
      and c is :graft(c_stem, c_branch) {
    sorting_is_transitive(a_stem, b_stem, c_stem)
    sorting_is_transitive(a_branch, b_branch, c_branch)
    sorting_is_total(a_branch, b_branch)
  }
}

spec fn is_in_sequence(stem: Tree, branch: Tree) -> Bool {
  :graft(_, last) = stem else return true
  not sorts_before(branch, last)
}

spec fn is_canonical(tree: Tree) -> Bool {
  :graft(stem, branch) = tree else return true
  is_canonical(stem) and is_canonical(branch) and is_in_sequence(stem, branch)
}

// Grafts a branch at its place in the sequence.
pub spec fn inserted(tree: Tree, branch: Tree) -> Tree {
  claim node_count(result) == node_count(tree) + node_count(branch)

  if tree is :graft(stem, last) and sorts_before(branch, last) {
    return grafted(inserted(stem, branch), last)
  }

  grafted(tree, branch)
}

pub spec fn canonical(tree: Tree) -> Tree {
  claim node_count(result) == node_count(tree)

  :graft(stem, branch) = tree else return :root
  inserted(canonical(stem), canonical(branch))
}

proof fn inserting_keeps_canonical(tree: Tree, branch: Tree) {
  require is_canonical(tree), is_canonical(branch)
  claim is_canonical(inserted(tree, branch))

  if tree is :graft(stem, last) {
    inserting_keeps_canonical(stem, branch)
    sorting_is_total(branch, last)
  }
}

proof fn canonical_is_canonical(tree: Tree) {
  claim is_canonical(canonical(tree))
  claim if is_canonical(tree) { canonical(tree) == tree }

  if tree is :graft(stem, branch) {
    canonical_is_canonical(stem)
    canonical_is_canonical(branch)
    inserting_keeps_canonical(canonical(stem), canonical(branch))
  }
}

proof fn insertions_commute(tree: Tree, a: Tree, b: Tree) {
  claim inserted(inserted(tree, a), b) == inserted(inserted(tree, b), a)

  sorting_is_total(a, b)
  if tree is :graft(stem, last) {
    insertions_commute(stem, a, b)
    sorting_is_transitive(a, b, last)
  }
}

proof fn any_branch_may_be_last(tree: Tree, at: Int) {
  require 0 <= at < branch_count(tree)
  claim canonical(tree)
    == inserted(canonical(without_branch(tree, at)), canonical(branch_at(tree, at)))

  if tree is :graft(stem, branch) and at > 0 {
    any_branch_may_be_last(stem, at - 1)
    insertions_commute(
      canonical(without_branch(stem, at - 1)),
      canonical(branch_at(stem, at - 1)),
      canonical(branch),
    )
  }
}

pub proof fn same_trees_have_one_form(a: Tree, b: Tree) {
  claim if is_same_tree(a, b) { canonical(a) == canonical(b) }

  if a is :graft(stem, branch) {
    prove every at in 0..branch_count(b) {
      if is_same_tree(branch, branch_at(b, at)) and is_same_tree(stem, without_branch(b, at)) {
        canonical(a) == canonical(b)
      }
    } by {
      same_trees_have_one_form(branch, branch_at(b, at))
      same_trees_have_one_form(stem, without_branch(b, at))
      any_branch_may_be_last(b, at)
    }
  }
}

// Where `inserted` puts the branch.
spec fn insertion_point(tree: Tree, branch: Tree) -> Int {
  claim 0 <= result < branch_count(inserted(tree, branch))
  claim branch_at(inserted(tree, branch), result) == branch
  claim without_branch(inserted(tree, branch), result) == tree

  :graft(stem, last) = tree else return 0
  if sorts_before(branch, last) { insertion_point(stem, branch) + 1 } else { 0 }
}

proof fn tree_is_same_as_its_form(tree: Tree) {
  claim is_same_tree(tree, canonical(tree))

  if tree is :graft(stem, branch) {
    tree_is_same_as_its_form(stem)
    tree_is_same_as_its_form(branch)
    at = insertion_point(canonical(stem), canonical(branch))
    prove is_same_tree(branch, branch_at(canonical(tree), at))
    prove is_same_tree(stem, without_branch(canonical(tree), at))
  }
}

spec fn one_if(condition: Bool) -> Int {
  if condition { 1 } else { 0 }
}

spec fn last_branch_size(tree: Tree) -> Int {
  if tree is :graft(_, branch) { node_count(branch) } else { 0 }
}

// How many of the pairs of a stem and a branch make this tree.
spec fn graft_count(stems: [Tree], branches: [Tree], tree: Tree) -> Int {
  :graft(stem, branch) = tree else return 0
  if is_in_sequence(stem, branch) { stems.count_of(stem) * branches.count_of(branch) } else { 0 }
}

// The list has each canonical tree of this size once, and nothing else.
pub spec fn is_level(level: [Tree], order: Int) -> Bool {
  every tree: Tree {
    level.count_of(tree) == one_if(is_canonical(tree) and node_count(tree) == order)
  }
}

pub proof fn level_has_each_once(level: [Tree], order: Int, tree: Tree) {
  require is_level(level, order), node_count(tree) == order
  claim level.has(canonical(tree))
  claim level.count(listed => is_same_tree(tree, listed)) == 1

  canonical_is_canonical(tree)
  tree_is_same_as_its_form(tree)
  prove every listed in level { is_same_tree(tree, listed) == (listed == canonical(tree)) } by {
    canonical_is_canonical(listed)
    same_trees_have_one_form(tree, listed)
  }
}

proof fn inserting_multiplies_density(tree: Tree, branch: Tree) {
  claim branch_product(inserted(tree, branch)) == branch_product(tree) * density_of(branch)

  if tree is :graft(stem, _) { inserting_multiplies_density(stem, branch) }
}

pub proof fn form_keeps_density(tree: Tree) {
  claim branch_product(canonical(tree)) == branch_product(tree)
  claim density_of(canonical(tree)) == density_of(tree)

  if tree is :graft(stem, branch) {
    form_keeps_density(stem)
    form_keeps_density(branch)
    inserting_multiplies_density(canonical(stem), canonical(branch))
  }
}
