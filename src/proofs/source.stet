// What a draft holds, in terms of the lines that have been read.
part of source

spec fn are_cells(words: [[u8]], cells: [Cell]) -> Bool {
  words.size == cells.size
    and every at, cell in cells { notation.spells_entry(words[at], cell.entry) }
}

spec fn are_rows(contents: [[u8]], rows: [Row]) -> Bool {
  contents.size == rows.size
    and every at, row in rows { are_cells(layout.after_bar(contents[at]), row.cells) }
}

spec fn are_times(contents: [[u8]], times: [Cell]) -> Bool {
  contents.size == times.size and every at, time in times {
    layout.agree(layout.before_bar(contents[at]).get(0), time.entry)
  }
}

spec fn are_orders(contents: [[u8]], orders: Orders?) -> Bool {
  given = orders else return contents.size == 0
  contents.size == 1 and layout.spells_orders(contents, given.values)
}

spec fn Draft.has_read(self, lines: [[u8]]) -> Bool {
  are_times(layout.stage_lines(lines), @times)
    and are_rows(layout.stage_lines(lines), @matrix)
    and are_rows(layout.weight_lines(lines), @weights)
    and are_orders(layout.order_lines(lines), @orders)
    and layout.contents(lines, :invalid).size == 0
}

// Whether this is the earlier draft with one more line in it.
spec fn Draft.follows(self, earlier: Draft, content: [u8]) -> Bool {
  kind = layout.kind_of(content)
  kind != :invalid
    and (if kind == :orders {
      earlier.orders is none and are_orders([content], @orders)
    } else {
      @orders == earlier.orders
    })
    and (if kind == :weights {
      adds_row(earlier.weights, @weights, content)
    } else {
      @weights == earlier.weights
    })
    and (if kind == :stage {
      adds_row(earlier.matrix, @matrix, content)
    } else {
      @matrix == earlier.matrix
    })
    and (if kind == :stage {
      adds_time(earlier.times, @times, content)
    } else {
      @times == earlier.times
    })
}

spec fn adds_row(earlier: [Row], rows: [Row], content: [u8]) -> Bool {
  rows.last() is some(row)
    and rows == earlier + [row]
    and are_cells(layout.after_bar(content), row.cells)
}

spec fn adds_time(earlier: [Cell], times: [Cell], content: [u8]) -> Bool {
  times.last() is some(time)
    and times == earlier + [time]
    and layout.agree(layout.before_bar(content).get(0), time.entry)
}

spec fn Draft.cell_at(self, place: Place) -> Cell? {
  match place {
    :c(stage) => @times.get(stage)
    :a(stage, column) => (try @matrix.get(stage)).cells.get(column)
    :b(row, stage) => (try @weights.get(row)).cells.get(stage)
  }
}

spec fn Draft.has_cells_before(self, next: Place, cells: Map<Place, Cell>) -> Bool {
  every place: Place {
    cells.get(place) == if is_before(place, next) { @cell_at(place) } else { none }
  }
}

// Whether one place is written before another.
spec fn is_before(place: Place, next: Place) -> Bool {
  match (place, next) {
    (:c(i) | :a(i, _), :c(k)) => i < k
    (:c(i), :a(k, _)) => i <= k
    (:a(i, j), :a(k, l)) | (:b(i, j), :b(k, l)) => i < k or (i == k and j < l)
    (:b(_, _), _) => false
    (_, :b(_, _)) => true
  }
}

spec fn Draft.has_shape(self) -> Bool {
  @weights.size >= 1
    and (if @orders is some(orders) { orders.values.size == @weights.size })
    and (every row in @matrix { row.cells.size <= @matrix.size })
    and every row in @weights { row.cells.size == @matrix.size }
}

spec fn Draft.is_table(self, table: Recipe) -> Bool {
  table.stage_count == @matrix.size
    and table.weight_rows == @weights.size
    and table.orders == (@orders?.values else [])
    and every place: Place { table.entries.get(place) == @cell_at(place)?.entry }
}

proof fn draft_spells_table(text: [u8], draft: Draft, table: Recipe) {
  require draft.has_read(layout.lines_of(text)), draft.has_shape(), draft.is_table(table)
  claim layout.spells_table(text, table)
}
