import big
import ./by_hand { Factor }

// The tree that hangs from an index, in brackets, with its number of nodes and its density.
fn tree_at(index: Int, factors: [Factor]) -> (Text, Int, big.Integer) {
  var branches = List<Text>(), node_count = 1, density = big.Integer.from_int(1)
  for factor in factors {
    (text, nodes, branch_density) = match factor {
      :c(i) if i == index => tree_at(index, [])
      :a(i, j) if i == index => tree_at(j, factors)
      else => continue
    }

    branches.push(text)
    node_count += nodes
    density = density.mul(branch_density)
  }

  brackets = if branches.is_empty() { "t" } else { "[{branches.join(",")}]" }
  (brackets, node_count, density.mul_int(node_count))
}

fn expect_reads_back(tree: Tree) {
  text = equation(tree)
  (left, right) = text.cut_text(" = ")
  factors = by_hand.read(left).factors
  (brackets, node_count, density) = tree_at(0, factors)
  expect factors[0] == :b(0) and factors.size == node_count
  expect brackets == tree.brackets()
  expect right == if node_count == 1 { "1" } else { "1/{density}" }
}

test "every equation up to order 12 reads back as the tree that's printed beside it" {
  var generator = trees.Generator.new()
  for _ in 1..=12 {
    for tree in generator.next() { expect_reads_back(tree) }
  }
}

test "so does a tree with more indexes than letters, and powers of two digits" {
  var tree = Tree.root
  for leaf_count in 0..20 {
    var node = Tree.root
    for _ in 0..leaf_count { node = trees.graft(node, :root) }
    tree = trees.graft(trees.graft(node, tree), trees.graft(:root, :root))
    expect_reads_back(tree)
  }
}

test "every inner node of a tall tree has its own index" {
  var tree = Tree.root
  for _ in 0..18 { tree = trees.graft(:root, tree) }
  expect equation(tree).ends_with("a_yz a_zi' a_i'j' c_j' = 1/121645100408832000")
}
