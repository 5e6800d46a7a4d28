import ./by_hand
import ./equations

fn numbers(text: Str) -> List<Fraction> {
  text.words().map(word => Fraction.parse(word) else panic("{word} isn't a number"))
}

fn method(c: Str, a: [Str], b: Str) -> Method {
  Method { c: numbers(c), a: a.map(row => numbers(row)), b: numbers(b) }
}

const rk4: [Str] = ["0 0 0 0", "1/2 0 0 0", "0 1/2 0 0", "0 0 1 0"]

test "well-known methods have their published orders" {
  expect check(method("0", ["0"], "1")).order == 1
  expect check(method("1/2", ["1/2"], "1")).order == 2
  expect check(method("1/3 1", ["5/12 -1/12", "3/4 1/4"], "3/4 1/4")).order == 3
  expect check(method("0 1/2 1", ["0 0 0", "5/24 1/3 -1/24", "1/6 2/3 1/6"], "1/6 2/3 1/6")).order
    == 4

  verdict = check(method("0 1/2 1/2 1", rk4, "1/6 1/3 1/3 1/6"))
  expect verdict.order == 4 and verdict.tree_counts == [1, 1, 2, 4, 9]
  expect verdict.tree_failures.size == 9 and verdict.row_failures.is_empty()
}

test "an error in the fortieth digit is a failure" {
  expect check(method("0 1/2 1/2 1", rk4, "1/6 1/3 0.{"3".repeat(40)} 1/6")).order == 0
}

test "a wrong stage time leaves order 1, though the trees don't see it" {
  verdict = check(method("0 1/2 1/3 1", rk4, "1/6 1/3 1/3 1/6"))
  expect verdict.order == 1 and verdict.tree_order == 4
  expect verdict.row_failures == [RowFailure { stage: 2, sum: numbers("1/2")[0] }]
}

// The conditions of the first three orders, as a textbook writes them out.
fn textbook_sides(method: Method) -> List<List<(Fraction, Str)>> {
  c = method.a.map(row => sum_of(row.size, j => row[j]))
  (a, b, s) = (method.a, method.b, c.size)
  [
    [(sum_of(s, i => b[i]), "1")],
    [(sum_of(s, i => b[i].mul(c[i])), "1/2")],
    [
      (sum_of(s, i => b[i].mul(c[i]).mul(c[i])), "1/3"),
      (sum_of(s, i => sum_of(s, j => b[i].mul(a[i][j]).mul(c[j]))), "1/6"),
    ],
  ]
}

fn sum_of(count: Int, term: fn(Int) -> Fraction) -> Fraction {
  var sum = Fraction.whole(0)
  for at in 0..count { sum = sum.add(term(at)) }
  sum
}

test "every small two-stage method gets the textbook's order and failures" {
  entries = ["0", "1/3", "-1/3", "1"]
  rows = ["{each(entries)} {each(entries)}", "{each(entries)} {each(entries)}"]
  tried = method("0 0", [rows[0], rows[1]], each("3/4 1/4", "1/2 1/2", "1 1/3"))
  verdict = check(tried)
  for order, sides in textbook_sides(tried) {
    wrong = sides.filter(((left, right)) => "{left}" != right).map(((left, _)) => left)
    if wrong.is_empty() { continue }
    expect verdict.tree_order == order
    expect verdict.tree_failures.map(failure => failure.found) == wrong
    return
  }

  expect verdict.tree_order >= 3
}

// Each sum of these whole numbers is above 1, so every condition fails and shows its left side.
test "every equation up to order 10, worked out as it's printed, is the sum that's checked" {
  tried = method("5 12", ["2 3", "5 7"], "11 13")
  var weigher = Weigher.new(tried), generator = Generator.new()
  for _ in 1..=10 {
    for tree in generator.next() {
      expect weigher.failure(tree)?.found == by_hand.read(equations.left_side(tree)).value(tried)
    }
  }
}

test "an error is within a bound of just its size, on either side" {
  tried = method("0", ["0"], each("0.999", "1.001"))
  expect measure(tried, 1, numbers("0.001")[0]).outcome == :met
  expect measure(tried, 1, numbers("0.000{"9".repeat(40)}")[0]).outcome == :not_met
}

test "the row sums are held to a bound from order 2" {
  (times, claimed, outcome) = each(
    ("0 1/2 1/2 1", 4, Outcome.confirmed),
    ("0 1/2 0.5001 1", 2, Outcome.met),
    ("0 1/2 0.51 1", 2, Outcome.not_met),
    ("0 1/2 0.51 1", 1, Outcome.confirmed),
  )
  tried = method(times, rk4, "1/6 1/3 1/3 1/6")
  expect measure(tried, claimed, numbers("1e-3")[0]).outcome == outcome
}

test "measuring stops at the claimed order, or at the first that has a failing tree" {
  tried = method("0 1/2 1/2 1", rk4, "0.16666667 1/3 1/3 1/6")
  claimed = each(1..8)
  found = measure(tried, claimed, numbers("1e-8")[0])
  expect found.levels.map(level => level.size) == [1, 1, 2, 4, 9].first_items(claimed)
  expect found.outcome == if claimed <= 4 { Outcome.met } else { :not_met }
  expect found.levels[0] == [TreeError { tree: :root, error: numbers("1/3e8")[0] }]
}
