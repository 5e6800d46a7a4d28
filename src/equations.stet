// Writes the order conditions out for people to read.
import ./conditions
import ./trees { Tree }

// The left side of a tree's condition, as in "sum b_i c_i a_ij c_j".
pub fn left_side(tree: Tree) -> Text {
  var text = "sum b_i", index_count = 1
  add_factors(edit text, edit index_count, tree, "i")
  text
}

pub fn equation(tree: Tree) -> Text { "{left_side(tree)} = {conditions.target(tree)}" }

// Each leaf is a factor of c, and any other branch is a factor of a with a new index.
fn add_factors(edit text: Text, edit index_count: Int, tree: Tree, index: Str) {
  branches = tree.branches()
  leaf_count = branches.count(branch => branch is :root)
  if leaf_count > 0 { text.add(" c_{index}") }
  if leaf_count > 1 { text.add("^{leaf_count}") }
  for branch in branches {
    if branch is :root { continue }
    inner = index_name(index_count)
    index_count += 1
    text.add(" a_{index}{inner}")
    add_factors(edit text, edit index_count, branch, inner)
  }
}

const letters = "ijklmnpqrsuvwxyz"

// When the letters run out, they're used again with primes.
fn index_name(number: Int) -> Text {
  at = number % letters.size
  "{letters[at..at + 1]}{"'".repeat(number / letters.size)}"
}

// Each tree up to this order, with its condition.
pub fn list(max_order: Int, print: fn(Str)) {
  var generator = trees.Generator.new()
  for order in 1..=max_order {
    level = generator.next()
    print("order {order}: {level.size.with_noun("condition", "conditions")}")
    for tree in level { print("  {tree.brackets()}  {equation(tree)}") }
  }
}
