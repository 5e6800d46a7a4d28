import ./source

// Solves for the blanks.
fn solved(text: Str) -> Text {
  table = source.parse(text).recipe
  proposal = propose(table, table.blanks()) catch :no_values { return "contradiction" }
  values = proposal.values.map((place, value) => "{place}={value}")
  (values + proposal.free.map(place => "({place} is free)")).join(" ")
}

test "all the weights follow from the stages" {
  expect solved("order 4\n0 |\n1/2 | 1/2\n1/2 | 0 1/2\n1 | 0 0 1\n| ? ? ? ?")
    == "b[1]=1/6 b[2]=1/3 b[3]=1/3 b[4]=1/6"
}

test "entries that multiply each other are found one after another" {
  expect solved("order 3\n0 |\n1/2 | ?\n1 | ? ?\n| ? ? ?")
    == "a[2,1]=1/2 a[3,1]=-1 a[3,2]=2 b[1]=1/6 b[2]=2/3 b[3]=1/6"
}

test "a condition that was put aside is used once it's linear" {
  // b[2] c[2] is in the condition of order 2, and only a[3,2] b[3] c[2], of order 3, gives c[2].
  expect solved("order 3\n0 |\n? | ?\n1 | -1 2\n| ? ? 1/6")
    == "c[2]=1/2 a[2,1]=1/2 b[1]=1/6 b[2]=2/3"
}

test "each row of weights is held to its own order" {
  expect solved("order 2 1\n0 |\n1 | 1\n| ? ?\n| ? 0") == "b[1]=1/2 b[2]=1/2 b2[1]=1"
}

test "an unknown that nothing settles is reported" {
  expect solved("order 1\n0 |\n1 | 1\n| ? ?") == "b[1]=1 b[2]=0 (b[2] is free)"
}

test "a blank time is its row's sum, even at order 1" {
  expect solved("order 1\n? | 1/3\n| 1") == "c[1]=1/3"
}

test "conditions that can't all hold are a contradiction" {
  expect solved("order 3\n0 |\n1 | 1\n| ? ?") == "b[1]=1/2 b[2]=1/2"  // left to the recheck
  expect solved("order 2\n0 |\n0 | 0\n| ? ?") == "contradiction"
}

test "an entry that's tried as the mistake is given up once it's settled as written" {
  heun = source.parse("order 2\n0 |\n1 | 1\n| 1/2 1/2").recipe
  expect propose(heun, [:c(1)]) succeeds
  expect propose(heun, [:c(1)], mistake: :c(1)) fails DeadEnd.guess_is_right

  mistyped = source.parse("order 2\n0 |\n2 | 1\n| 1/2 1/2").recipe
  expect propose(mistyped, [:c(1)], mistake: :c(1)) succeeds
}

// Solves for the blanks within 1e-8, which by itself gives 18 places.
fn solved_within(text: Str, places: Size?) -> List<Fraction> {
  table = source.parse(text).recipe
  tolerance = Tolerance.parse("1e-8", table.orders)
  propose_within(table, table.blanks(), none, tolerance, places).values.values()
}

test "a value is left as it was solved if the user chose the places" {
  text = "order 2\n0 |\n0.750000001 | 0.750000001\n| 1/3 ?"
  expect solved_within(text, none).map(value => value.written(100)) == ["0.{"6".repeat(17)}7"]
  expect solved_within(text, each(1, 18, 100)).map(value => "{value}") == ["2/3"]
}

test "a fit has as many true places as the user chose" {
  text = "order 2\n0.000000001 |\n7/9 | 7/9\n| ? ?"
  places = each(1, 18, 37, 100)
  expect solved_within(text, places).map(value => value.written(places))
    == ["5/14", "9/14"].filter_map(exact => Fraction.parse(exact)?.written(places))
}

test "a fit's own error doesn't tip an exact half" {
  // The weights are 3/16 and 13/16.
  text = "order 2\n0.000000001 |\n8/13 | 8/13\n| ? ?"
  expect solved_within(text, 3).map(value => value.written(3)) == ["0.188", "0.813"]
  expect solved_within(text, 3).map(value => "{value}") == ["3/16", "13/16"]
}
