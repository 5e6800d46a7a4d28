// A coefficient table as its user wrote it, with its blanks, its marks and the orders it claims.
import ./conditions { Method }
import ./fraction { Fraction }

// Where an entry is. Everything counts from 0 here, and from 1 when it's shown.
pub type Place = c(stage: Int) | a(stage: Int, column: Int) | b(row: Int, stage: Int)

pub Place is Shown {
  fn text(self) -> Text {
    match self {
      :c(stage) => "c[{stage + 1}]"
      :a(stage, column) => "a[{stage + 1},{column + 1}]"
      :b(row, stage) => "{weights_name(row)}[{stage + 1}]"
    }
  }
}

// The rows of weights are b, b2, b3 and so on.
pub fn weights_name(row: Int) -> Text {
  if row == 0 { "b" } else { "b{row + 1}" }
}

pub type Mark = unmarked | suspect | trusted
pub type Entry = blank | given(value: Fraction, mark: Mark)

pub data Recipe {
  stage_count: Size,
  weight_rows: Size,           // an embedded pair has two
  orders: List<Int>,           // one for each row of weights, or none if no order is claimed
  entries: Map<Place, Entry>,  // without the zeros that were left off the ends of rows
}

// Returns none for a blank.
pub fn Recipe.value(self, place: Place) -> Fraction? {
  // The checker's claims look entries up with this too, so they wouldn't notice a slip in it.
  claim if @entries.get(place) is some(:given(written, _)) { result == written }
  claim if not @entries.has(place) { result is some(zero) and zero.is_ratio(0, 1) }
  claim (result is none) == (@entries.get(place) is some(:blank))

  match @entries.get(place) {
    none => Fraction.whole(0)
    some(:blank) => none
    some(:given(value, _)) => value
  }
}

pub fn Recipe.blanks(self) -> List<Place> {
  @entries.keys().filter(place => @entries[place] is :blank)
}

pub fn Recipe.marked(self, mark: Mark) -> List<Place> {
  @entries.keys().filter(place => @entries[place] is :given(_, given) and given == mark)
}

// The written entries that make the table explicit or diagonally implicit: those above the diagonal
// if they're all zero, and then those on it, if they're all zero as well.
pub fn Recipe.shape_zeros(self) -> Set<Place> {
  claim every place: Place {
    result.has(place) == (@entries.has(place) and @is_shape_zero(place))
  }

  above = @entries.keys().filter(place => place is :a(stage, column) and column > stage)
  diagonal = @entries.keys().filter(place => place is :a(stage, column) and column == stage)
  if not @are_zero(above) { return Set() }
  Set.of(if @are_zero(diagonal) { above + diagonal } else { above })
}

fn Recipe.are_zero(self, entries: [Place]) -> Bool {
  entries.all(place => @value(place) is some(value) and value.is_zero())
}

// The method that uses this row of weights, or none if one of its entries is blank.
pub fn Recipe.method(self, row: Int) -> Method? {
  claim if result is some(method) { @is_method(row, method) }

  var c = List<Fraction>(), a = List<List<Fraction>>(), b = List<Fraction>()
  for stage in 0..@stage_count {
    c.push(try @value(:c(stage)))
    a.push(try @matrix_row(stage))
    b.push(try @value(:b(row, stage)))
  }

  Method { c, a, b }
}

fn Recipe.matrix_row(self, stage: Int) -> List<Fraction>? {
  claim if result is some(values) { @is_matrix_row(stage, values) }

  var values = List<Fraction>()
  for column in 0..@stage_count { values.push(try @value(:a(stage, column))) }
  values
}

// Whether the method has this table's numbers, each in its own place.
pub spec fn Recipe.is_method(self, row: Int, method: Method) -> Bool {
  method.b.size == @stage_count and every stage in 0..@stage_count {
    @value(:c(stage)) == method.c[stage]
      and @is_matrix_row(stage, method.a[stage])
      and @value(:b(row, stage)) == method.b[stage]
  }
}

spec fn Recipe.is_matrix_row(self, stage: Int, values: [Fraction]) -> Bool {
  values.size == @stage_count
    and every column in 0..@stage_count { @value(:a(stage, column)) == values[column] }
}

// Whether this is one of the zeros that make the table explicit or diagonally implicit.
pub spec fn Recipe.is_shape_zero(self, place: Place) -> Bool {
  :a(stage, column) = place else return false
  (column > stage and @is_zero_above_diagonal()) or (column == stage and @is_explicit())
}

pub spec fn Recipe.is_explicit(self) -> Bool {
  every place: Place {
    if place is :a(stage, column) and column >= stage { @is_zero_at(place) }
  }
}

spec fn Recipe.is_zero_above_diagonal(self) -> Bool {
  every place: Place {
    if place is :a(stage, column) and column > stage { @is_zero_at(place) }
  }
}

// An entry that was left off is zero, and a blank isn't.
pub spec fn Recipe.is_zero_at(self, place: Place) -> Bool {
  entry = @entries.get(place) else return true
  entry is :given(value, _) and value.is_ratio(0, 1)
}
