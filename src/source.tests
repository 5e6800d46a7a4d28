fn given(text: Str, mark: Mark) -> Entry {
  :given(Fraction.parse(text) else panic("a number"), mark)
}

test "each entry is read into its place, with its mark" {
  source = parse("# Heun and Euler\norder 2 1\n\n0 |\n1! | ?  # lost\n--+--\n| 0.5 1/2?\n  |1\t0\n")
  expect source.recipe == Recipe {
    stage_count: 2,
    weight_rows: 2,
    orders: [2, 1],
    entries: Map.of_pairs<Place, Entry>([
      (:c(0), given("0", :unmarked)),
      (:c(1), given("1", :trusted)),
      (:a(1, 0), :blank),
      (:b(0, 0), given("1/2", :unmarked)),
      (:b(0, 1), given("1/2", :suspect)),
      (:b(1, 0), given("1", :unmarked)),
      (:b(1, 1), given("0", :unmarked)),
    ]),
  }

  expect source.line_number(:a(1, 0)) == 5
  expect source.recipe.blanks() == [:a(1, 0)] and source.recipe.method(0) is none
}

test "a mark is read on any form of number, and only at its end" {
  number = each("3", "-7/24", "−7/24", "+.5", "1./6.", "5e-1", "1.d0/3.d0")
  expect parse_entry(number) == given(number, :unmarked)
  expect parse_entry("{number}?") == given(number, :suspect)
  expect parse_entry("{number}!") == given(number, :trusted)
  for word in ["!", "?!", "!?", "??", "!1", "1!/2", "1!?", "1?!", "1!!"] {
    expect parse_entry(word) is none
  }
}

test "entries that are left off a row are zeros" {
  expect parse("0 |\n1 | 1\n| 0 1").recipe.method(0) is some(short)
    and parse("0 | 0 0\n1 | 1 0\n| 0 1").recipe.method(0) == short
}

test "a file from Windows reads the same" {
  expect parse("\u{feff}order 1\r\n0 |\r\n| 1\r\n").recipe == parse("order 1\n0 |\n| 1").recipe
}

fn complaint(text: Str) -> Text {
  _ = parse(text) catch e { return "{e.line_number else 0}: {e.message}" }
  "accepted"
}

test "a mistake is reported with its line" {
  expect complaint("") == `0: there are no stages, such as "1/2 | 0 1/2"`
  expect complaint("0 |") == `0: there's no row of weights, such as "| 1/2 1/2"`
  expect complaint("0 |\n1 1") == `2: expected a row such as "1/2 | 0 1/2", or "order 4"`
  expect complaint("0 | 1/0") == `1: "1/0" isn't an entry such as -7/24, 0.5, 1/3?, 1/3! or ?`
  expect complaint("0 | 1?!") == `1: "1?!" isn't an entry such as -7/24, 0.5, 1/3?, 1/3! or ?`
  expect complaint("0 1 | 1") == "1: expected one stage time before the bar, but found 2"
  expect complaint("0 |\n| 1\n1 | 1") == "3: the stages have to come before the weights"
  expect complaint("0 | 0 0\n| 1") == "1: this row has 2 entries, but the table has 1 stage"
  expect complaint("0 |\n1 | 1\n| 1") == "3: this row has 1 weight, but the table has 2 stages"
  expect complaint("order four") == `1: "four" isn't an order`
  expect complaint("order 0") == "1: an order has to be at least 1"
  expect complaint("order 1\norder 1") == "2: the order was already given"
  expect complaint("order 1\n0 |\n| 1\n| 1") == "1: expected 2 orders, one for each row of weights"
}

test "no text makes the reader panic" (before: Text, inside: Text, after: Text) {
  _ = complaint("{before}0 |{inside}\n| 1{after}")
}

test "rewriting changes only the entries that differ, and keeps the columns if it can" {
  source = parse("0|\r\n?    | ?  # café\r\n| ? ? \r\n| 0.5! 2/4?\r\n")
  table = parse("0 |\n1/2 | 1/2\n| -10/3 13/3\n| 1/2! 1/2?").recipe
  expect source.rewrite(table) == "0|\r\n1/2  | 1/2 # café\r\n| -10/3 13/3 \r\n| 0.5! 2/4?\r\n"
}

test "rounded numbers are rewritten as decimals, and the old ones are known as they were typed" {
  source = parse("5d-1 | 4/10?\n| 1.0!")
  expect source.rewrite(parse("1/2 | 1/2\n| 1!").recipe, 18) == "5d-1 | 0.5\n| 1.0!"
  expect source.recipe.entries.keys().map(place => "{source.typed_number(place)}")
    == ["5d-1", "4/10", "1.0"]
}

type StageCount = Int where 1 <= it <= 4
type RowCount = Int where 1 <= it <= 3

table Gap | text: Str {
  space   | " "
  wide    | "    "
  tab     | "\t"
}

table LineEnd | text: Str {
  plain       | "\n"
  windows     | " \r\n"
  comment     | "# 1 | 2! order 3 é\n"
  rule        | "\n\n--+--\n"
}

// A word with no mark at all is a blank.
data Word { gap: Gap, sevenths: i8, mark: Mark? }
data Line { words: [Word; 5], width: u8, end: LineEnd }
data Page { stage_count: StageCount, weight_rows: RowCount, lines: [Line; 7] }

fn Word.text(self) -> Text {
  ending = match @mark {
    none => return "{@gap.text}?"
    some(:unmarked) => ""
    some(:suspect) => "?"
    some(:trusted) => "!"
  }

  "{@gap.text}{@sevenths}/7{ending}"
}

fn Word.entry(self) -> Entry {
  mark = @mark else return :blank
  :given(Fraction.whole(@sevenths).div(Fraction.whole(7)), mark)
}

// The page's text, and the table that it was written from.
fn Page.write(self) -> (Text, Recipe) {
  var text = "", entries = Map<Place, Entry>()
  for at, line in @lines[..@stage_count + @weight_rows] {
    is_stage = at < @stage_count
    if is_stage {
      text.add(line.words[4].text())
      entries[:c(at)] = line.words[4].entry()
    }

    text.add("|")
    width = if is_stage { Int(line.width) % (@stage_count + 1) } else { @stage_count }
    for column, word in line.words[..width] {
      text.add(word.text())
      entries[if is_stage { Place.a(at, column) } else { :b(at - @stage_count, column) }] =
        word.entry()
    }

    text.add(line.end.text)
  }

  (text, Recipe { stage_count: @stage_count, weight_rows: @weight_rows, orders: [], entries })
}

test "a table is accepted in any layout" (page: Page) {
  (text, table) = page.write()
  expect parse(text).recipe == table
  expect parse(text).rewrite(table) == text
}

test "filling in the blanks of any layout leaves every other word as it was typed" (page: Page) {
  (text, table) = page.write()
  var filled = copy table, expected = copy page
  for place in table.blanks() { filled.entries[place] = given("-100/7", :unmarked) }
  for edit line in expected.lines {
    for edit word in line.words {
      if word.mark is none {
        word = Word { gap: word.gap, sevenths: -100, mark: :unmarked }
      }
    }
  }

  expect parse(text).rewrite(filled).replace(" ", "") == expected.write().0.replace(" ", "")
}

table Spelling | text: Str {
  blank        | "?"
  fraction     | "1/22"
  negative     | "−1/2?"
  small        | "−5e−1"
}

data Slot { spelling: Spelling, is_replaced: Bool, gap: Gap?, end: LineEnd }

// The slot and what follows it, as typed and as it should be once the entry is replaced by 7.
fn Slot.write(self, after: Str) -> (Text, Text) {
  word = @spelling.text
  if not @is_replaced { return (word + after, word + after) }
  width = if after.starts_with("\t") or after.starts_with("\n") { 0 } else { word.char_count() }
  (word + after, "7".pad_end(width) + after)
}

test "a shorter entry never moves the rest of its line, tabs aside" (slots: [Slot; 6]) {
  var typed = "", wanted = ""
  for at, slot in slots {
    after: Text = match at {
      0 | 2 => "{slot.gap?.text else ""}|"
      1 | 3 => "{slot.gap?.text else ""}{slot.end.text}{if at == 3 { "|" } else { "" }}"
      4 => slot.gap?.text else " "
      else => "\n"
    }

    (before, now) = slot.write(after)
    typed.add(before)
    wanted.add(now)
  }

  expect parse(typed).rewrite(parse(wanted).recipe) == wanted
}

test "a shorter entry at the end of a line gets no trailing spaces" {
  end = each("", "\n", "\r\n")
  expect parse("0 |\n| −1/2{end}").rewrite(parse("0 |\n| 1").recipe) == "0 |\n| 1{end}"
}
