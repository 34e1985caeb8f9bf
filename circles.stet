// Reassigns items that people already hold, such as offices, lockers or shifts, by top trading
// cycles. There may be vacant items, items with several places, and newcomers too.
//
// Each person points at their favorite remaining item. Each item points at whichever of its
// remaining holders is earliest in priority, or if it has none, at the first person in priority.
// The people in a circle each take a place of the item that they point at and leave. An item
// remains until its last place is taken, and this repeats until nobody is pointing.
// Everyone passes over a closed item, except that its holders may keep their own places.

pub module

must not panic

import ./check { check }
import ./market as markets
import ./outcome as outcomes
import ./problem as problems
import ./report { report }
import ./rules
import ./search { trade_all }

pub type Market = markets.Market
pub type Person = markets.Person
pub type Problem = problems.Problem

pub type Outcome = outcomes.Outcome
pub type Circle = outcomes.Circle
pub type Explanation = outcomes.Explanation
pub type ClosedChoice = outcomes.ClosedChoice
pub type Roster = outcomes.Roster
pub type Trade = outcomes.Trade
pub type Right = outcomes.Right

// Trades until nobody has anything left to point at. It only fails if the market contradicts
// itself.
pub fn reassign(market: Market) -> Outcome fails Problem {
  claim fails == not market.is_consistent()
  claim if fails problem {
    market.has_problem(problem) and market.has_nothing_before(problem)
  }

  claim if succeeds { rules.is_outcome(market, result) }
  claim terminates

  priority = check(market)
  (ledger, misses) = trade_all(market, priority)
  report(market, ledger, misses)
}
