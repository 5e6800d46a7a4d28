// What follows from a repair's being sound.
part of repair

// What soundness means for the text: a word that was typed with a ! is printed in the same place,
// with the same value and its !.
pub proof fn trusted_words_survive(
  typed: [u8],
  table: Recipe,
  found: Repair,
  tolerance: Tolerance?,
  printed: [u8],
  place: Place,
) {
  require layout.spells_table(typed, table),
    is_sound(table, found, tolerance),
    layout.spells_table(printed, found.table)
  claim if layout.word_at(layout.lines_of(typed), place) is some(word) and word.has('!') {
    layout.word_at(layout.lines_of(printed), place) is some(kept)
      and notation.are_same_trusted_number(word, kept)
  }

  if layout.word_at(layout.lines_of(typed), place) is some(word) and word.has('!') {
    notation.numbers_have_no_mark(word)
    notation.numbers_have_no_mark(word[..word.size - 1])
  }
}

// What soundness means for the shape: code that steps an explicit method reads nothing on or above
// the diagonal, so a repair puts nothing there, unless the user marked that zero as suspect.
pub proof fn explicit_stays_explicit(
  table: Recipe,
  found: Repair,
  tolerance: Tolerance?,
  stage: Int,
  column: Int,
) {
  require is_sound(table, found, tolerance), table.is_explicit(), column >= stage
  claim found.table.is_zero_at(:a(stage, column))
    or table.entries.get(:a(stage, column)) is some(:given(_, :suspect))
}
