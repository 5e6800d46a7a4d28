import ./source

const rk4: Str = embed "../tables/rk4.txt"
const dormand_prince: Str = embed "../tables/dormand-prince.txt"
const fehlberg: Str = embed "../tables/fehlberg-8.txt"
const ars: Str = embed "../tables/imex-ars443.txt"

fn read(text: Str) -> Recipe { source.parse(text).recipe }

fn changes(text: Str) -> Text {
  repair = find(read(text))
  repair.changed.map(place => "{place}={repair.table.value(place) else panic("filled")}").join(" ")
}

test "any one entry of a published table is recovered" {
  original = read(each(rk4, dormand_prince, fehlberg, ars))
  for place in original.entries.keys() {
    var table = copy original
    table.entries[place] = :blank
    expect find(table) == Repair { table: original, changed: [place], unsettled: [] }
  }
}

test "any two entries of the classical method are recovered" {
  original = read(rk4)
  var table = copy original
  table.entries[each(original.entries.keys())] = :blank
  table.entries[each(original.entries.keys())] = :blank
  expect find(table).table == original
}

test "a whole row of Dormand and Prince's table is recovered" {
  original = read(dormand_prince)
  var table = copy original
  stage = each(1..6)
  for column in 0..stage { table.entries[:a(stage, column)] = :blank }
  expect find(table).table == original
}

test "a suspect entry changes only if it's wrong" {
  expect changes(
    dormand_prince.replace("64448/6561", "64484/6561?").replace("-212/729", "-212/729?")
  ) == "a[5,3]=64448/6561"
  expect changes(rk4.replace("1/6", "1/6?")) == ""
}

test "where there's a choice, a suspect entry keeps its value and a blank gives way" {
  expect changes("order 1\n0 |\n1 | 1\n| 1/4? ?") == "b[2]=3/4"
  expect changes("order 1\n0 |\n1 | 1\n| ? 1/4?") == "b[1]=3/4"
}

test "values that meet the first conditions but not the rest are refused" {
  expect find(read("order 3\n0! |\n1! | 1!\n| ? ?")) fails NoRepair.impossible
}

test "entries that only appear in products aren't guessed at" {
  expect find(read("order 2\n0 |\n? | ?\n| ? ?")) fails NoRepair.nonlinear(_)
}

test "there has to be an order to restore, which the stages could reach" {
  expect find(read("0 |\n| ?")) fails NoRepair.no_order_claimed
  expect find(read("order 45\n? | ? ?\n? | ? ?\n| ? ?")) fails NoRepair.too_few_stages
  expect changes("order 2\n? | ?\n| ?") == "c[1]=1/2 a[1,1]=1/2 b[1]=1"
}
