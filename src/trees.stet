// Rooted trees. A Runge-Kutta method has one order condition for each of them.

// A tree is a lone root, or a smaller tree (the stem) with one more branch grafted on its root.
// Grafting the same branches in another sequence gives another value for the same rooted tree.
pub type Tree = root | graft(stem: Frozen<Tree>, branch: Frozen<Tree>)

pub fn graft(stem: Tree, branch: Tree) -> Tree { :graft(Frozen.of(stem), Frozen.of(branch)) }

// The number of nodes, which is also the order that the tree's condition belongs to.
pub spec fn node_count(tree: Tree) -> Int {
  claim result >= 1

  match tree {
    :root => 1
    :graft(stem, branch) => node_count(stem) + node_count(branch)
  }
}

// An arbitrary total order on trees, which picks one sequence for each set of branches.
fn precedes(a: Tree, b: Tree) -> Bool {
  :graft(b_stem, b_branch) = b else return false
  :graft(a_stem, a_branch) = a else return true
  if a_branch == b_branch { precedes(a_stem, b_stem) } else { precedes(a_branch, b_branch) }
}

// Whether the stem's branches are still in sequence with this one after them.
fn may_follow(stem: Tree, branch: Tree) -> Bool {
  :graft(_, last) = stem else return true
  not precedes(branch, last)
}

// Generates the trees, one size at a time.
pub type Generator { levels: List<List<Tree>> }

pub fn Generator.new() -> Generator { Generator { levels: [[]] } }

// The number of nodes in the trees that were generated last.
pub fn Generator.order(self) -> Int { @levels.size - 1 }

// Returns each rooted tree of the next size once.
pub fn Generator.next(edit self) -> List<Tree> {
  order = @levels.size
  var level = List<Tree>()
  if order == 1 { level.push(:root) }
  for branch_size in 1..order {
    for branch in @levels[branch_size] {
      for stem in @levels[order - branch_size] {
        if may_follow(stem, branch) { level.push(graft(stem, branch)) }
      }
    }
  }

  @levels.push(level)
  level
}

// The subtrees that hang from the root.
pub fn Tree.branches(self) -> List<Tree> {
  :graft(stem, branch) = self else return []
  var branches = stem.branches()
  branches.push(branch.value)
  branches
}

// Butcher's notation: t is a lone node, and brackets join their contents to a new root.
pub fn Tree.brackets(self) -> Text {
  if self is :root { return "t" }
  "[{@branches().map(branch => branch.brackets()).join(",")}]"
}
