// Ways to spoil a table that was right.
import /src/fraction { Fraction }
import /src/recipe { Mark, Place, Recipe }

pub fn mistyped(
  original: Recipe,
  place: Place,
  mark: Mark,
  amount: Fraction = Fraction.whole(1),
) -> Recipe {
  var table = original
  value = original.value(place) else panic("a published table has no blanks")
  table.entries[place] = :given(value.add(amount), mark)
  table
}

pub fn with_mark(table: Recipe, place: Place, mark: Mark) -> Recipe {
  mistyped(table, place, mark, Fraction.whole(0))
}

pub fn blanked(take table: Recipe, entries: [Place]) -> Recipe {
  for entry in entries { table.entries[entry] = :blank }
  table
}

pub type Damage = blank | marked(Mark) | mistyped(Mark)
pub type Damages = List<(u8, Damage)> where it.size <= 6

pub fn damaged(original: Recipe, damages: Damages) -> Recipe {
  entries = original.entries.keys()
  var table = original
  for (pick, damage) in damages {
    place = entries[Int(pick) % entries.size]
    table.entries[place] = match damage {
      :blank => :blank
      :marked(mark) => :given(original.value(place) else panic("no blanks"), mark)
      :mistyped(mark) => mistyped(original, place, mark).entries[place]
    }
  }

  table
}

pub type Marking = unmarked | blank | suspect

// Each entry is blank or still has its right value.
pub fn with_markings(original: Recipe, markings: [Marking]) -> Recipe {
  var table = original
  for at, place in original.entries.keys() {
    value = original.value(place) else panic("a published table has no blanks")
    table.entries[place] = match markings[at] {
      :unmarked => :given(value, :unmarked)
      :blank => :blank
      :suspect => :given(value, :suspect)
    }
  }

  table
}
