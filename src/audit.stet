// Decides whether a table has the orders that it claims.
import ./conditions { Verdict }
import ./recipe { Recipe }
import ./theory

pub data Audit {
  verdicts: List<Verdict>,  // one for each row of weights
  is_confirmed: Bool,       // true too if no order is claimed
}

// Returns none if the table has a blank.
pub fn audit(table: Recipe) -> Audit? {
  claim if result is some(audit) { audit.is_confirmed == has_claimed_orders(table) }

  // Each row of weights gets the checker's verdict on that row.
  claim if result is some(audit) {
    audit.verdicts.size == table.weight_rows and every row, verdict in audit.verdicts {
      table.method(row) is some(method) and verdict == conditions.check(method)
    }
  }

  var verdicts = List<Verdict>(), is_confirmed = true
  for row in 0..table.weight_rows {
    verdict = conditions.check(try table.method(row))
    if table.orders.get(row) is some(claimed) and not confirms(verdict, claimed) {
      is_confirmed = false
    }

    verdicts.push(verdict)
  }

  Audit { verdicts, is_confirmed }
}

pub fn confirms(verdict: Verdict, claimed: Int) -> Bool { claimed <= verdict.order }

pub spec fn has_claimed_orders(table: Recipe) -> Bool {
  every row in 0..table.weight_rows { has_claimed_order(table, row) }
}

spec fn has_claimed_order(table: Recipe, row: Int) -> Bool {
  claimed = table.orders.get(row) else return true
  table.method(row) is some(method) and theory.has_order(method, claimed)
}
