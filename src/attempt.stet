// One try at a repair: the solver proposes values for some entries, and they're rechecked.
part of repair

type Attempt = repaired(Repair) | impossible | nonlinear(List<Place>) | unfinished

fn Attempt.unsettled(self) -> List<Place> {
  match self {
    :repaired(repair) => repair.unsettled
    :impossible | :unfinished => []
    :nonlinear(places) => places
  }
}

// Tries to restore the claimed orders by changing only the marked entries and the mistake. It's
// impossible too if the mistake turns out to be right, so first try without one. To save time, one
// that's within the tolerance counts as right, unless it may be slight.
fn Search.attempt(
  self,
  marked: [Place],
  mistake: Place? = none,
  may_be_slight: Bool = false,
) -> Attempt {
  proved require every place in marked { is_blank_or_suspect(@table, place) }
  proved require if mistake is some(place) { not is_trusted(@table, place) }
  claim if result is :repaired(repair) { is_sound(@table, repair, @tolerance) }

  unknowns = if mistake is some(place) { marked + [place] } else { copy marked }
  has_to_move = if may_be_slight { none } else { mistake }
  proposed = match @tolerance {
    none => solver.propose(@table, unknowns, has_to_move)
    some(given) => solver.propose_within(@table, unknowns, has_to_move, given, @chosen_places)
  }

  proposal = proposed else return :impossible
  if @apply(unknowns, proposal) is some(repair) {
    if may_be_slight and mistake is some(place) and not repair.changed.has(place) {
      return :impossible
    }

    // An entry that changes alone is settled by its row's sum.
    if @tolerance is some(given) and unknowns.size > 1 {
      loose = solver.loose_entries(@table, proposal, given)
      return :repaired(Repair { ..repair, unsettled: repair.unsettled + loose })
    }

    return :repaired(repair)
  }

  match proposal.shortfall {
    :forced => :impossible
    :nonlinear => :nonlinear(proposal.unsettled)
    :unfinished => :unfinished
  }
}

// Puts the values in the table and rechecks it. Returns none if they don't restore its orders.
fn Search.apply(self, unknowns: [Place], proposal: Proposal) -> Repair? {
  proved require every place in unknowns { not is_trusted(@table, place) }
  proved require every first in unknowns {
    every second in unknowns {
      if is_unmarked(@table, first) and is_unmarked(@table, second) { first == second }
    }
  }

  claim if result is some(repair) { is_sound(@table, repair, @tolerance) }

  var repaired = @table, changed = List<Place>()
  for place in unknowns {
    invariant lists_changes(@table, repaired, changed)
    invariant every other: Place {
      if differs(@table, repaired, other) {
        unknowns.has(other) and repaired.value(other) == proposal.values.get(other)
      }
    }

    value = proposal.values[place]
    if repaired.value(place) == value { continue }
    repaired.entries[place] = :given(value, :unmarked)
    changed.push(place)
  }

  outcome = @recheck(repaired) else panic("every blank is an unknown")
  if outcome == :not_met { return none }
  only_within = if outcome == :met { @tolerance } else { none }
  Repair { table: repaired, changed, unsettled: proposal.unsettled, only_within }
}

// Returns none if the table has a blank.
fn Search.recheck(self, table: Recipe) -> Outcome? {
  if @tolerance is some(given) { return audit.audit_within(table, given)?.outcome }
  if (try audit.audit(table)).is_confirmed { :confirmed } else { :not_met }
}
