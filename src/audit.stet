// Decides whether a table has the orders that it claims.
import ./conditions { Measurement, Outcome, Verdict }
import ./recipe { Recipe }
import ./theory
import ./tolerance { Tolerance }

pub data Audit {
  verdicts: List<Verdict>,  // one for each row of weights
  is_confirmed: Bool,       // true too if no order is claimed
}

// Returns none if the table has a blank.
pub fn audit(table: Recipe) -> Audit? {
  claim if result is some(audit) { audit.is_confirmed == has_claimed_orders(table) }

  // Each row of weights gets the checker's verdict on that row.
  claim if result is some(audit) {
    audit.verdicts.size == table.weight_rows and every row, verdict in audit.verdicts {
      table.method(row) is some(method) and verdict == conditions.check(method)
    }
  }

  var verdicts = List<Verdict>(), is_confirmed = true
  for row in 0..table.weight_rows {
    verdict = conditions.check(try table.method(row))
    if table.orders.get(row) is some(claimed) and not confirms(verdict, claimed) {
      is_confirmed = false
    }

    verdicts.push(verdict)
  }

  Audit { verdicts, is_confirmed }
}

pub fn confirms(verdict: Verdict, claimed: Int) -> Bool { claimed <= verdict.order }

pub spec fn has_claimed_orders(table: Recipe) -> Bool {
  every row in 0..table.weight_rows { has_claimed_order(table, row) }
}

spec fn has_claimed_order(table: Recipe, row: Int) -> Bool {
  claimed = table.orders.get(row) else return true
  table.method(row) is some(method) and theory.has_order(method, claimed)
}

pub data RoundedAudit {
  measurements: List<Measurement>,  // one for each row of weights
  outcome: Outcome,                 // the worst of theirs
}

// Returns none if the table has a blank. It has to claim its orders.
pub fn audit_within(table: Recipe, tolerance: Tolerance) -> RoundedAudit? {
  require table.orders.size == table.weight_rows
  claim if result is some(audit) {
    (audit.outcome == :confirmed) == has_claimed_orders(table)
      and (audit.outcome != :not_met) == meets_claimed_orders(table, tolerance)
  }

  // Each row of weights gets its own outcome.
  claim if result is some(audit) {
    audit.measurements.size == table.weight_rows and every row, found in audit.measurements {
      is_outcome(table, row, tolerance, found.outcome)
    }
  }

  var measurements = List<Measurement>(), outcome = Outcome.confirmed
  for row, claimed in table.orders {
    found = conditions.measure(try table.method(row), claimed, tolerance.bound)
    if outcome == :confirmed or found.outcome == :not_met { outcome = found.outcome }
    measurements.push(found)
  }

  RoundedAudit { measurements, outcome }
}

spec fn is_outcome(table: Recipe, row: Int, tolerance: Tolerance, outcome: Outcome) -> Bool {
  (outcome == :confirmed) == has_claimed_order(table, row)
    and (outcome != :not_met) == meets_claimed_order(table, row, tolerance)
}

pub spec fn meets_claimed_orders(table: Recipe, tolerance: Tolerance) -> Bool {
  every row in 0..table.weight_rows { meets_claimed_order(table, row, tolerance) }
}

spec fn meets_claimed_order(table: Recipe, row: Int, tolerance: Tolerance) -> Bool {
  table.orders.get(row) is some(claimed)
    and table.method(row) is some(method)
    and theory.meets_order(method, claimed, tolerance.bound)
}
