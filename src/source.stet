// Reads and rewrites the text of a table, in the format that README.md describes.
part proofs/source

import ./fraction { Fraction }
import ./layout
import ./notation
import ./recipe { Entry, Mark, Place, Recipe }

// A table, and where each of its entries was written.
pub type Source { pub readonly recipe: Recipe, lines: List<Text>, spans: Map<Place, Span> }

// Lines count from 0, and the rest are byte offsets in the line.
data Span { line: Int, start: Int, end: Int }

pub data SyntaxError { line_number: Int?, message: Text }

fn error_at(line: Int, message: Text) -> SyntaxError {
  SyntaxError { line_number: line + 1, message }
}

data Cell { entry: Entry, span: Span }

// What the lines say, before they're checked against each other.
data Draft {
  times: List<Cell> = [],
  matrix: List<Row> = [],
  weights: List<Row> = [],
  orders: Orders? = none,
}

data Row { line: Int, cells: List<Cell> }
data Orders { line: Int, values: List<Int> }

pub fn parse(text: Str) -> Source {
  // The numbers, marks and orders are the ones that were typed, each in its own place.
  claim if succeeds { layout.spells_table(text, result.recipe) }

  lines: List<Text> = text.trim_prefix("\u{feff}").split('\n').map(line => copy line)
  var draft = Draft {}
  spec written = layout.lines_of(text)
  prove lines.size == written.size
  prove every at, whole in lines { whole == written[at] }
  for line, whole in lines {
    // The draft has just what the lines above this one say.
    invariant draft.has_read(written[..line])

    draft.add_line(line, whole.cut('#').0)
  }

  source = draft.finish(lines)
  proof draft_spells_table(text, draft, source.recipe)
  source
}

pub fn Source.line_number(self, place: Place) -> Int { @spans[place].line + 1 }

// The entry as it was typed, without its mark.
pub fn Source.typed_number(self, place: Place) -> Str {
  span = @spans[place]
  @lines[span.line][span.start..span.end].trim_suffix("?").trim_suffix("!")
}

// The same text with the entries that differ in `table` replaced. Comments and layout are kept.
// The new numbers are written as fractions, or as decimals if they've been rounded.
pub fn Source.rewrite(self, table: Recipe, rounded_to: Size? = none) -> Text {
  // What the user takes away is the table that was checked.
  claim reads_as(result, table)
  claim layout.spells_table(result, table)

  // Going from right to left keeps the remaining spans valid.
  var lines = @lines
  for place in reverse @spans.keys() {
    entry = table.entries[place]
    if entry == @recipe.entries[place] { continue }
    span = @spans[place]
    lines[span.line] = replace_cell(lines[span.line], span, entry_text(entry, rounded_to))
  }

  text = lines.join("\n")
  if not reads_as(text, table) { panic("the rewritten table reads back differently") }
  text
}

fn reads_as(text: Str, table: Recipe) -> Bool {
  claim if result { layout.spells_table(text, table) }

  source = parse(text) catch _ { return false }
  source.recipe == table
}

// Keeps the rest of the line where it was, if there's room. A tab finds its own column.
fn replace_cell(line: Str, span: Span, cell: Str) -> Text {
  rest = line[span.end..]
  if rest is "" | "\r" or rest.starts_with("\t") { return "{line[..span.start]}{cell}{rest}" }

  next = line.skip(span.end, " ")
  room = line[span.start..next].char_count() - cell.char_count()
  gap = max(room, if next == span.end { 0 } else { 1 })
  "{line[..span.start]}{cell}{" ".repeat(gap)}{line[next..]}"
}

fn entry_text(entry: Entry, rounded_to: Size?) -> Text {
  match entry {
    :blank => "?"
    :given(value, :unmarked) => value.written(rounded_to)
    :given(value, :suspect) => "{value.written(rounded_to)}?"
    :given(value, :trusted) => "{value.written(rounded_to)}!"
  }
}

fn Draft.add_line(edit self, line: Int, content: Str) {
  claim if succeeds { @follows(old self, content) }

  if is_decoration(content) { return }
  if content.trim().strip_prefix("order") is some(rest) {
    if @orders is not none { fail error_at(line, "the order was already given") }
    @orders = Orders { line, values: parse_orders(line, rest) }
    return
  }

  bar = content.find('|')
    else fail error_at(line, `expected a row such as "1/2 | 0 1/2", or "order 4"`)
  times = parse_cells(line, content[..bar], 0)
  row = Row { line, cells: parse_cells(line, content, bar + 1) }
  match times {
    [] => @weights.push(row)
    [time] => {
      if not @weights.is_empty() {
        fail error_at(line, "the stages have to come before the weights")
      }

      @times.push(time)
      @matrix.push(row)
    }
    else => fail error_at(line, "expected one stage time before the bar, but found {times.size}")
  }
}

// An empty line, or a rule such as ----+----.
fn is_decoration(content: Str) -> Bool {
  claim result == (layout.kind_of(content) == :decoration)

  content.bytes.all(byte => byte.is_space() or "-+|".has(byte))
}

fn parse_orders(line: Int, text: Str) -> List<Int> {
  claim if succeeds { layout.spells_numbers(text, result) }

  spec words = text.word_list()
  var orders = List<Int>()
  for word in text.words() {
    invariant orders.size <= words.size and _rest.remaining() == words[orders.size..]

    order = word.to_int() else fail error_at(line, "\"{word}\" isn't an order")
    if order < 1 { fail error_at(line, "an order has to be at least 1") }
    orders.push(order)
  }

  orders
}

const spaces = ascii_set_where(byte => byte.is_space())

fn parse_cells(line: Int, content: Str, from: Int) -> List<Cell> {
  proved require 0 <= from <= content.size
  claim if succeeds { are_cells(content.bytes[from..].word_list(), result) }

  var cells = List<Cell>(), end = from
  for word in content[from..].words() {
    start = content.skip(end, spaces)
    end = start + word.size
    entry = parse_entry(word)
      else fail error_at(line, "\"{word}\" isn't an entry such as -7/24, 0.5, 1/3?, 1/3! or ?")

    cells.push(Cell { entry, span: Span { line, start, end } })
  }

  cells
}

fn parse_entry(word: Str) -> Entry? {
  claim (result is not none) == notation.is_entry(word)
  claim if result is some(entry) { notation.spells_entry(word, entry) }

  // Wherever a ! stands in the word, it's never overlooked.
  claim if word.has('!') { result is none | some(:given(_, :trusted)) }

  proof notation.numbers_have_no_mark(word)
  if word == "?" { return :blank }
  if word.strip_suffix("?") is some(number) { return :given(try Fraction.parse(number), :suspect) }
  if word.strip_suffix("!") is some(number) { return :given(try Fraction.parse(number), :trusted) }
  :given(try Fraction.parse(word), :unmarked)
}

fn Draft.finish(self, lines: List<Text>) -> Source {
  proved require @times.size == @matrix.size
  claim if succeeds { @has_shape() and @is_table(result.recipe) }

  @check_shape()

  cells = @cells()
  recipe = Recipe {
    stage_count: @matrix.size,
    weight_rows: @weights.size,
    orders: if @orders is some(orders) { orders.values } else { [] },
    entries: entries_of(cells),
  }

  Source { recipe, lines, spans: Map.of_pairs(cells.map((place, cell) => (place, cell.span))) }
}

// The cells are in the sequence that they were written in, which `rewrite` relies on.
fn Draft.cells(self) -> Map<Place, Cell> {
  proved require @times.size == @matrix.size
  claim every place: Place { result.get(place) == @cell_at(place) }

  var cells = Map<Place, Cell>()
  for stage, row in @matrix {
    invariant @has_cells_before(:c(stage), cells)

    cells[:c(stage)] = @times[stage]
    for column, cell in row.cells {
      invariant @has_cells_before(:a(stage, column), cells)

      cells[:a(stage, column)] = cell
    }
  }

  for index, row in @weights {
    for stage, cell in row.cells {
      invariant @has_cells_before(:b(index, stage), cells)

      cells[:b(index, stage)] = cell
    }
  }

  cells
}

fn entries_of(cells: Map<Place, Cell>) -> Map<Place, Entry> {
  claim every place: Place { result.get(place) == cells.get(place)?.entry }

  Map.of_pairs(cells.map((place, cell) => (place, cell.entry)))
}

fn Draft.check_shape(self) {
  claim if succeeds { @has_shape() }

  if @matrix.is_empty() {
    fail SyntaxError { line_number: none, message: `there are no stages, such as "1/2 | 0 1/2"` }
  }

  if @weights.is_empty() {
    fail SyntaxError {
      line_number: none,
      message: `there's no row of weights, such as "| 1/2 1/2"`,
    }
  }

  stages = @matrix.size.with_noun("stage", "stages")
  if @matrix.first_where(row => row.cells.size > @matrix.size) is some(row) {
    fail error_at(row.line, "this row has {row.cells.size} entries, but the table has {stages}")
  }

  if @weights.first_where(row => row.cells.size != @matrix.size) is some(row) {
    weights = row.cells.size.with_noun("weight", "weights")
    fail error_at(row.line, "this row has {weights}, but the table has {stages}")
  }

  if @orders is some(orders) and orders.values.size != @weights.size {
    wanted = @weights.size.with_noun("order", "orders")
    fail error_at(orders.line, "expected {wanted}, one for each row of weights")
  }
}
