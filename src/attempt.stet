// One try at a repair: the solver proposes values for some entries, and they're rechecked.
part of repair

type Attempt =
  | repaired(Repair)
  | dead_end(DeadEnd)
  | nonlinear(List<Place>)  // other values for these entries might do
  | unfinished              // a fit ran out of steps

fn Attempt.in_doubt(self) -> List<Place> {
  match self {
    :repaired(repair) => repair.doubts.keys()
    :dead_end(_) | :unfinished => []
    :nonlinear(entries) => entries
  }
}

// An entry that's tried as the mistake. The attempt fails if it turns out to be right, so first try
// without one.
data Guess { entry: Place, size: MistakeSize }

// How far off a guess is taken to be, which decides when it counts as right.
type MistakeSize =
  // It's right as soon as the solver settles it as written, or within the tolerance of that. Giving
  // up so early saves most of the time.
  | plain
  // Moving it by less than the tolerance could be the repair. So it's solved for to the end, and is
  // only right if the repair leaves it as it was.
  | slight

// Tries to restore the claimed orders by changing only the marked entries and the guess.
fn Search.attempt(self, marked: [Place], guess: Guess? = none) -> Attempt {
  proved require every place in marked { is_blank_or_suspect(@table, place) }
  proved require if guess is some(tried) { not is_trusted(@table, tried.entry) }
  claim if result is :repaired(repair) { is_sound(@table, repair, @tolerance) }

  unknowns = if guess is some(tried) { marked + [tried.entry] } else { copy marked }
  proposal = @propose(unknowns, guess) catch reason { return :dead_end(reason) }
  repair = @apply(unknowns, proposal.values) else return match proposal.shortfall {
    :forced => :dead_end(if @tolerance is none { :no_values } else { :none_found })
    :nonlinear => :nonlinear(proposal.free)
    :unfinished => :unfinished
  }

  if guess is some(Guess { entry, size: :slight }) and not repair.changed.has(entry) {
    return :dead_end(:guess_is_right)
  }

  :repaired(repair.doubting(@table, proposal.free + @loose_entries(unknowns, proposal)))
}

fn Search.propose(self, unknowns: [Place], guess: Guess?) -> Proposal {
  mistake: Place? = if guess is some(Guess { entry, size: :plain }) { entry } else { none }
  match @tolerance {
    none => solver.propose(@table, unknowns, mistake)
    some(given) => solver.propose_within(@table, unknowns, mistake, given, @chosen_places)
  }
}

// Only a tolerance leaves an entry loose, and one that changes alone is settled by its row's sum.
fn Search.loose_entries(self, unknowns: [Place], proposal: Proposal) -> List<Place> {
  given = @tolerance else return []
  if unknowns.size > 1 { solver.loose_entries(@table, proposal, given) } else { [] }
}

// Puts the values in the table and rechecks it. Returns none if they don't restore its orders.
fn Search.apply(self, unknowns: [Place], values: Map<Place, Fraction>) -> Repair? {
  proved require every place in unknowns { not is_trusted(@table, place) }
  proved require every first in unknowns {
    every second in unknowns {
      if is_unmarked(@table, first) and is_unmarked(@table, second) { first == second }
    }
  }

  claim if result is some(repair) { is_sound(@table, repair, @tolerance) }

  var repaired = @table, changed = List<Place>()
  for place in unknowns {
    invariant lists_changes(@table, repaired, changed)
    invariant every other: Place {
      if differs(@table, repaired, other) {
        unknowns.has(other) and repaired.value(other) == values.get(other)
      }
    }

    value = values[place]
    if repaired.value(place) == value { continue }
    repaired.entries[place] = :given(value, :unmarked)
    changed.push(place)
  }

  outcome = @recheck(repaired) else panic("every blank is an unknown")
  if outcome == :not_met { return none }
  only_within = if outcome == :met { @tolerance } else { none }
  Repair { table: repaired, changed, only_within }
}

// Returns none if the table has a blank.
fn Search.recheck(self, table: Recipe) -> Outcome? {
  if @tolerance is some(given) { return audit.audit_within(table, given)?.outcome }
  if (try audit.audit(table)).is_confirmed { :confirmed } else { :not_met }
}
