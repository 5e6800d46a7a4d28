// Rooted trees. A Runge-Kutta method has one order condition for each of them.
part proofs/trees

import big { Integer }

// A tree is a lone root, or a smaller tree (the stem) with one more branch grafted on its root.
// Grafting the same branches in another sequence gives another value for the same rooted tree.
pub type Tree = root | graft(stem: Frozen<Tree>, branch: Frozen<Tree>)

pub fn graft(stem: Tree, branch: Tree) -> Tree { :graft(Frozen.of(stem), Frozen.of(branch)) }

// The number of nodes, which is also the order that the tree's condition belongs to.
pub spec fn node_count(tree: Tree) -> Int {
  claim result >= 1

  match tree {
    :root => 1
    :graft(stem, branch) => node_count(stem) + node_count(branch)
  }
}

// Whether two values are the same rooted tree: their branches pair off, in any sequence.
pub spec fn is_same_tree(a: Tree, b: Tree) -> Bool {
  :graft(stem, branch) = a else return b is :root
  any at in 0..branch_count(b) {
    is_same_tree(branch, branch_at(b, at)) and is_same_tree(stem, without_branch(b, at))
  }
}

spec fn branch_count(tree: Tree) -> Int {
  claim result >= 0

  :graft(stem, _) = tree else return 0
  branch_count(stem) + 1
}

// Branches are numbered from the one that was grafted last.
spec fn branch_at(tree: Tree, at: Int) -> Tree {
  :graft(stem, branch) = tree else return :root
  if at == 0 { branch } else { branch_at(stem, at - 1) }
}

spec fn without_branch(tree: Tree, at: Int) -> Tree {
  :graft(stem, branch) = tree else return :root
  if at == 0 { stem } else { grafted(without_branch(stem, at - 1), branch) }
}

pub spec fn grafted(stem: Tree, branch: Tree) -> Tree { :graft(Frozen.of(stem), Frozen.of(branch)) }

// An arbitrary total order on trees, which picks one sequence for each set of branches.
fn precedes(a: Tree, b: Tree) -> Bool {
  claim result == sorts_before(a, b)

  :graft(b_stem, b_branch) = b else return false
  :graft(a_stem, a_branch) = a else return true
  if a_branch == b_branch { precedes(a_stem, b_stem) } else { precedes(a_branch, b_branch) }
}

// Whether the stem's branches are still in sequence with this one after them.
fn may_follow(stem: Tree, branch: Tree) -> Bool {
  :graft(_, last) = stem else return true
  not precedes(branch, last)
}

// The list has each rooted tree of this size once, and nothing else.
pub spec fn lists_each_once(level: [Tree], order: Int) -> Bool {
  every tree in level { node_count(tree) == order } and every tree: Tree {
    if node_count(tree) == order { level.count(listed => is_same_tree(tree, listed)) == 1 }
  }
}

// Whether there are just this many rooted trees of this size.
pub spec fn is_tree_count(count: Int, order: Int) -> Bool {
  any level: List<Tree> { lists_each_once(level, order) and level.size == count }
}

// Generates the trees, one size at a time.
pub type Generator { levels: List<List<Tree>> }
  claim @levels.size >= 1
  claim every order in 0..@levels.size { is_level(@levels[order], order) }

pub fn Generator.new() -> Generator { Generator { levels: [[]] } }

// The number of nodes in the trees that were generated last.
pub fn Generator.order(self) -> Int { @levels.size - 1 }

// Returns each rooted tree of the next size once.
pub fn Generator.next(edit self) -> List<Tree> {
  claim @order() == (old self).order() + 1
  claim is_level(result, @order())
  claim every tree in result { node_count(tree) == @order() }
  claim every tree: Tree {
    if node_count(tree) == @order() { result.count(listed => is_same_tree(tree, listed)) == 1 }
  } by {
    level_has_each_once(result, @order(), tree)
  }

  claim is_tree_count(result.size, @order())

  order = @levels.size
  var level = List<Tree>()
  if order == 1 { level.push(:root) }
  for branch_size in 1..order {
    invariant every tree: Tree {
      level.count_of(tree) == one_if(
        is_canonical(tree) and node_count(tree) == order and last_branch_size(tree) < branch_size
      )
    }

    level.extend(grafts(@levels[order - branch_size], @levels[branch_size]))
  }

  @levels.push(level)
  level
}

// Grafts each of the branches on each of the stems that it may follow.
fn grafts(stems: [Tree], branches: [Tree]) -> List<Tree> {
  claim every tree: Tree { result.count_of(tree) == graft_count(stems, branches, tree) }

  var trees = List<Tree>()
  for done, branch in branches {
    invariant every tree: Tree {
      trees.count_of(tree) == graft_count(stems, branches[..done], tree)
    }

    for at, stem in stems {
      invariant every tree: Tree {
        trees.count_of(tree)
          == graft_count(stems, branches[..done], tree) + graft_count(stems[..at], [branch], tree)
      }

      if may_follow(stem, branch) { trees.push(graft(stem, branch)) }
    }
  }

  trees
}

fn Tree.order(self) -> Int {
  claim result == node_count(self)

  :graft(stem, branch) = self else return 1
  stem.order() + branch.order()
}

// The number of nodes, times the density of each branch.
pub spec fn density_of(tree: Tree) -> Int { node_count(tree) * branch_product(tree) }

pub spec fn branch_product(tree: Tree) -> Int {
  claim result >= 1

  :graft(stem, branch) = tree else return 1
  branch_product(stem) * (node_count(branch) * branch_product(branch))
}

pub fn Tree.density(self) -> Integer {
  claim result.value() == density_of(self)

  @branch_densities().mul_int(@order())
}

fn Tree.branch_densities(self) -> Integer {
  claim result.value() == branch_product(self)

  :graft(stem, branch) = self else return Integer.from_int(1)
  stem.branch_densities().mul(branch.branch_densities().mul_int(branch.order()))
}

// The subtrees that hang from the root.
pub fn Tree.branches(self) -> List<Tree> {
  :graft(stem, branch) = self else return []
  var branches = stem.branches()
  branches.push(branch.value)
  branches
}

// Butcher's notation: t is a lone node, and brackets join their contents to a new root.
pub fn Tree.brackets(self) -> Text {
  if self is :root { return "t" }
  "[{@branches().map(branch => branch.brackets()).join(",")}]"
}
