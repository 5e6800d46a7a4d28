test "the number of trees of each size is the known one (OEIS A000081)" {
  var generator = Generator.new()
  for count in [1, 1, 2, 4, 9, 20, 48, 115, 286, 719, 1842, 4766] {
    expect generator.next().size == count
  }
}

test "the trees of four nodes" {
  var generator = Generator.new()
  for _ in 0..3 { _ = generator.next() }
  expect generator.next().map(tree => tree.brackets()).join(" ")
    == "[t,t,t] [t,[t]] [[t,t]] [[[t]]]"
}

// The same text for two trees exactly when they differ only in the sequence of their branches.
fn shape(tree: Tree) -> Text {
  "({tree.branches().map(branch => shape(branch)).sorted().join("")})"
}

test "no two trees have the same shape" {
  var generator = Generator.new(), seen = Set<Text>()
  for order in 1..=9 {
    for tree in generator.next() {
      expect shape(tree).size == 2 * order
      expect not seen.has(shape(tree))
      seen.add(shape(tree))
    }
  }
}

test "the densities of the trees of five nodes are Butcher's" {
  var generator = Generator.new()
  for _ in 0..4 { _ = generator.next() }
  expect generator.next().map(tree => "{tree.density()}").join(" ") == "5 10 20 15 30 20 40 60 120"
}
