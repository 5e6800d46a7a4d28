import ./source

const tables: [(Str, [u8])] = embed "../tables/"

test "the published tables have their published orders" {
  var found = List<Text>()
  for (name, bytes) in tables {
    result = audit(source.parse(bytes.utf8_lossy()).recipe) else panic("no blanks")
    found.push("{name} {result.verdicts.map(verdict => verdict.order)} {result.is_confirmed}")
  }

  expect found == [
    "dormand-prince.txt [5, 4] true",
    "fehlberg-8.txt [7, 8] true",
    "imex-ars343.txt [0] false",  // It's rounded.
    "imex-ars443.txt [3] true",
    "rk4.txt [4] true",
    "wicker-skamarock.txt [2] false",
  ]
}
