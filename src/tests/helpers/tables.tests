// The tables that tests of more than one rule use.
import /src/recipe { Recipe }
import /src/source

pub const rk4: Str = embed "../../../tables/rk4.txt"
pub const dormand_prince: Str = embed "../../../tables/dormand-prince.txt"
pub const fehlberg: Str = embed "../../../tables/fehlberg-8.txt"
pub const ars_343: Str = embed "../../../tables/imex-ars343.txt"
pub const ars_443: Str = embed "../../../tables/imex-ars443.txt"
pub const wicker_skamarock: Str = embed "../../../tables/wicker-skamarock.txt"

// The same numbers as ars_343, with no comments and one space between entries.
pub const bare_ars_343 = """
  order 3
  0.4358665215 | 0.4358665215
  0.7179332608 | 0.2820667392 0.4358665215
  1 | 1.208496649 -0.644363171 0.4358665215
  | 1.208496649 -0.644363171 0.4358665215

  """

// These have few conditions, so a few unknowns are enough to make those nonlinear.
pub const small_methods: List<Text> = [
  "order 3\n0 |\n1/2 | 1/2\n1 | -1 2\n| 1/6 2/3 1/6",   // Kutta
  "order 3\n0 |\n1/3 | 1/3\n2/3 | 0 2/3\n| 1/4 0 3/4",  // Heun
  "order 3\n0 |\n1 | 1\n1/2 | 1/4 1/4\n| 1/6 1/6 2/3",  // Shu and Osher
  "order 3\n1/3 | 5/12 -1/12\n1 | 3/4 1/4\n| 3/4 1/4",  // Radau IIA
]

// Dense tables have products of unknowns that are linear only because their terms cancel.
pub const collocation = """
  order 6
  0 | 0 0 0 0 0
  1/4 | 251/2880 323/1440 -11/120 53/1440 -19/2880
  1/2 | 29/360 31/90 1/15 1/90 -1/360
  3/4 | 27/320 51/160 9/40 21/160 -3/320
  1 | 7/90 16/45 2/15 16/45 7/90
  | 7/90 16/45 2/15 16/45 7/90
  """

pub const suspect_rk4 = "order 4\n0 |\n1/2 | 1/2\n1/2 | 0 1/2\n1 | 0 0 1\n| 1/6 1/3? 1/3 1/6\n"

// It meets its order within 1e-12.
pub const rounded_dormand_prince = """
  order 5
  0 |
  0.2 | 0.2
  0.3 | 0.075 0.225
  0.8 | 0.977777777778 -3.733333333333 3.555555555556
  0.888888888889 | 2.952598689224 -11.595793324188 9.822892851699 -0.290809327846
  1 | 2.846275252525 -10.757575757576 8.906422717743 0.278409090909 -0.273531303602
  1 | 0.091145833333 0 0.449236298293 0.651041666667 -0.322376179245 0.130952380952
  | 0.091145833333 0 0.449236298293 0.651041666667 -0.322376179245 0.130952380952 0

  """

pub const kennedy_carpenter = """
  order 3 2
  0 |
  1767732205903/2027836641118 | 1767732205903/4055673282236 1767732205903/4055673282236
  3/5 | 2746238789719/10658868560708 -640167445237/6845629431997 1767732205903/4055673282236
  1 | {kennedy_carpenter_weights}
  | {kennedy_carpenter_weights}
  | 2756255671327/12835298489170 -10771552573575/22201958757719 9247589265047/10645013368117 ?

  """

const kennedy_carpenter_weights = "1471266399579/7840856788654 -4482444167858/7529755066697 "
  + "11266239266428/11593286722821 1767732205903/4055673282236"

pub fn read(text: Str) -> Recipe { source.parse(text).recipe }

// The table as a paper would print it, to this many places.
pub fn rounded(text: Str, places: Size = 10) -> Recipe {
  var table = read(text)
  for _, edit entry in table.entries {
    if entry is :given(value, mark) { entry = :given(value.rounded(places), mark) }
  }

  table
}
