// Which word of a table's text stands for which entry. Only claims use this, and it shares nothing
// with the reader.
import ./notation
import ./recipe { Entry, Place, Recipe }

// Whether the table is the one that the text says: it has the same shape and orders, each word's
// number and mark are in that word's place, and it has no other entries.
pub spec fn spells_table(text: [u8], table: Recipe) -> Bool {
  lines = lines_of(text)
  contents(lines, :invalid).size == 0
    and table.stage_count == stage_lines(lines).size
    and table.weight_rows == weight_lines(lines).size
    and spells_orders(order_lines(lines), table.orders)
    and has_shape(lines, table.orders)
    and every place: Place { agree(word_at(lines, place), table.entries.get(place)) }
}

// The checker would pass over an entry or an order that's one too many, take a missing weight as
// zero, and hold a row of weights that has no order to nothing.
pub spec fn has_shape(lines: [[u8]], orders: [Int]) -> Bool {
  stage_count = stage_lines(lines).size
  weight_lines(lines).size >= 1
    and (order_lines(lines).size == 0 or orders.size == weight_lines(lines).size)
    and (every line in stage_lines(lines) { after_bar(line).size <= stage_count })
    and every line in weight_lines(lines) { after_bar(line).size == stage_count }
}

pub spec fn agree(written: [u8]?, read: Entry?) -> Bool {
  word = written else return read is none
  read is some(entry) and notation.spells_entry(word, entry)
}

pub spec fn word_at(lines: [[u8]], place: Place) -> [u8]? {
  match place {
    :c(stage) => before_bar(try stage_lines(lines).get(stage)).get(0)
    :a(stage, column) => after_bar(try stage_lines(lines).get(stage)).get(column)
    :b(row, stage) => after_bar(try weight_lines(lines).get(row)).get(stage)
  }
}

pub spec fn spells_orders(lines: [[u8]], orders: [Int]) -> Bool {
  if lines.size == 0 { return orders.size == 0 }
  lines.size == 1 and spells_numbers(after_order(lines[0]) else [], orders)
}

pub spec fn spells_numbers(text: [u8], numbers: [Int]) -> Bool {
  words = text.word_list()
  words.size == numbers.size and every at, number in numbers { parsed_int(words[at]) == number }
}

pub spec fn lines_of(text: [u8]) -> [[u8]] {
  start = if text.starts_with("\u{feff}") { "\u{feff}".size } else { 0 }
  text[start..].parts('\n')
}

pub spec fn stage_lines(lines: [[u8]]) -> [[u8]] { contents(lines, :stage) }
pub spec fn weight_lines(lines: [[u8]]) -> [[u8]] { contents(lines, :weights) }
pub spec fn order_lines(lines: [[u8]]) -> [[u8]] { contents(lines, :orders) }

// The lines of one kind, without their comments.
pub spec fn contents(lines: [[u8]], kind: Kind) -> [[u8]] {
  last = lines.last() else return []
  earlier = contents(lines[..lines.size - 1], kind)
  content = last.cut('#').0
  if kind_of(content) == kind { earlier + [content] } else { earlier }
}

pub type Kind = decoration | orders | stage | weights | invalid

pub spec fn kind_of(content: [u8]) -> Kind {
  if every byte in content { byte is ' ' | '\t' | '\n' | '\r' | 0x0c | '-' | '+' | '|' } {
    return :decoration
  }

  if after_order(content) is not none { return :orders }
  if content.find('|') is none or before_bar(content).size > 1 { return :invalid }
  if before_bar(content).size == 0 { :weights } else { :stage }
}

pub spec fn after_order(content: [u8]) -> [u8]? {
  if content.trim().starts_with("order") { content.trim()["order".size..] } else { none }
}

pub spec fn before_bar(content: [u8]) -> [[u8]] { content.cut('|').0.word_list() }
pub spec fn after_bar(content: [u8]) -> [[u8]] { (content.cut('|').1 else []).word_list() }
