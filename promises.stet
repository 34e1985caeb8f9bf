// What `reassign` promises, beginning with the spec's four promises. A program can cite them in its
// own proofs. The reasons that they hold are in proofs/.

pub module

part proofs/promises, proofs/honesty

import ./circles { Market, Outcome, Person, Roster, reassign }
import ./ledger { Ledger, is_circle, maps_agree, next_seat, offerer_trades_too, offers_once }
import ./lines { has_lines }
import ./market { is_distinct }
import ./misses { covers_choices }
import ./outcome { Trade }
import ./rules {
  fills_at_its_places, follows_rules, has_left, has_traded, holder_trades_first, is_allowed,
  is_favorite, is_finished, is_gone, item_of, rank, reports, takers, takers_hold_it, turn,
  was_taken,
}

// 1. The spec's four promises.

// Nobody gets an item that they rank below the one they brought. A holder ranks having nothing
// below that item, so this covers that too.
pub proof fn nobody_is_worse_off(market: Market, person: Person) {
  require market.people.has(person)
  claim if reassign(market) returns outcome {
    rank(person, outcome.holdings.get(person.name)) <= rank(person, person.holds)
  }

  if reassign(market) returns outcome { run_hurts_nobody(market, outcome, person) }
}

// No item ends with more holders than places.
pub proof fn no_item_has_too_many_holders(market: Market) {
  claim if reassign(market) returns outcome { is_allocation(market, outcome.holdings) }

  if reassign(market) returns outcome { run_allocates(market, outcome) }
}

// Any other way to share out the items that helps someone also hurts someone, unless it moves
// someone into a closed item.
pub proof fn no_further_trade_helps(market: Market, other: Map<Text, Text>) {
  require is_allocation(market, other) and respects_closing(market, other)
  claim if reassign(market) returns outcome {
    if helps_someone(market, outcome.holdings, other) {
      helps_someone(market, other, outcome.holdings)
    }
  }

  if reassign(market) returns outcome { run_is_efficient(market, outcome, other) }
}

// Whatever ranking one person reports, they get nothing that their true ranking puts higher.
pub proof fn misreporting_never_pays(market: Market, misreported: Market, liar: Size) {
  require differs_in_one_ranking(market, misreported, liar)

  spec person = market.people[liar]
  claim if reassign(market) returns honest and reassign(misreported) returns dishonest {
    rank(person, dishonest.holdings.get(person.name))
      >= rank(person, honest.holdings.get(person.name))
  }

  misreporting_together_never_pays(market, misreported)
}

// 2. Three of those again, in other words or in a stronger form.

// Nobody is worse off, said without `rank`, so that a slip in that can't hide a loss. A holder ends
// up with an item, and any new item is one that the person listed, ahead of the one they brought.
pub proof fn every_move_was_asked_for(market: Market, person: Person) {
  require market.people.has(person)
  claim if reassign(market) returns outcome {
    got = outcome.holdings.get(person.name)
    got == person.holds or any position, item in person.ranking {
      got == item and every better in 0..position { person.holds != person.ranking[better] }
    }
  }

  nobody_is_worse_off(market, person)
}

// An item with one place has at most one holder, said without any counting.
pub proof fn no_item_has_two_holders(market: Market) {
  claim if reassign(market) returns outcome {
    every name, item in outcome.holdings {
      if market.places_of(item) == 1 {
        every other, held in outcome.holdings { other == name or held != item }
      }
    }
  }

  no_item_has_too_many_holders(market)
}

// However many people misreport, either one of them loses by it, or everyone in the market gets
// just what they would have. So none of them can gain unless another of them loses.
pub proof fn misreporting_together_never_pays(market: Market, misreported: Market) {
  require differs_only_in_rankings(market, misreported)
  claim if reassign(market) returns honest and reassign(misreported) returns dishonest {
    hurts_a_liar(market, misreported, honest.holdings, dishonest.holdings)
      or every name: Text { dishonest.holdings.get(name) == honest.holdings.get(name) }
  }

  if reassign(market) returns honest and reassign(misreported) returns dishonest {
    runs_agree(market, misreported, honest, dishonest)
  }
}

// 3. Closed items.

// Whoever ends up in a closed item held it already.
pub proof fn nobody_moves_into_a_closed_item(market: Market) {
  claim if reassign(market) returns outcome { respects_closing(market, outcome.holdings) }

  if reassign(market) returns outcome { run_respects_closing(market, outcome) }
}

// Whoever stays in a closed item keeps their own place, so none of its places changes hands.
pub proof fn no_closed_item_is_traded(market: Market) {
  claim if reassign(market) returns outcome { only_keeps_closed_items(market, outcome) }

  if reassign(market) returns outcome { run_only_keeps_closed_items(market, outcome) }
}

// 4. Rosters and explanations.

// Each item has a roster, in the market's order.
pub proof fn every_roster_is_right(market: Market, position: Size) {
  require position < market.items.size
  claim if reassign(market) returns outcome {
    outcome.rosters.size == market.items.size
      and is_right_roster(market, outcome, market.items[position], outcome.rosters[position])
  }

  if reassign(market) returns outcome { run_fills_roster(market, outcome, position) }
}

// Nobody misses an open item that ends with a free place.
pub proof fn every_missed_item_is_full(market: Market, person: Person, item: Text) {
  require market.people.has(person) and not market.closed.has(item)
  claim if reassign(market) returns outcome
      and rank(person, item) < rank(person, outcome.holdings.get(person.name)) {
    holders_of(outcome.holdings, item).size == market.places_of(item)
  }

  if reassign(market) returns outcome { run_fills_missed_item(market, outcome, person, item) }
}

// Everyone has an explanation, and it's true and complete.
pub proof fn every_miss_is_explained(market: Market, person: Person) {
  require market.people.has(person)
  claim if reassign(market) returns outcome { is_explained(market, outcome, person) }

  if reassign(market) returns outcome { run_explains(market, outcome, person) }
}

// The next two are parts of that promise, for a caller who needs just one of them.

// Each missed choice is in `closed` with its position, or else has a trade in `missed`. That
// trade's position is the choice's, less one for each closed choice above it.
pub proof fn every_miss_keeps_its_number(market: Market, person: Person) {
  require market.people.has(person)
  claim if reassign(market) returns outcome {
    count = rank(person, outcome.holdings.get(person.name))
    outcome.explanations.get(person.name) is some(explanation)
      and explanation.missed.size + explanation.closed.size == count
      and every position in 0..count {
        item = person.ranking[position]
        closed_above = person.ranking[..position].count(each => market.closed.has(each))
        if market.closed.has(item) {
          explanation.closed.get(closed_above)?.position == position
        } else {
          explanation.missed.get(position - closed_above)?.item == item
        }
      }
  }

  every_miss_is_explained(market, person)
}

// An explanation says that the person's item is closed exactly when it is.
pub proof fn staying_in_a_closed_item_is_explained(market: Market, person: Person) {
  require market.people.has(person)
  claim if reassign(market) returns outcome {
    outcome.explanations.get(person.name) is some(explanation)
      and explanation.stays_in_closed_item
        == (outcome.holdings.get(person.name) is some(item) and market.closed.has(item))
  }
}

// Whatever the names, an explanation prints as one line, and one more for each missed choice.
pub proof fn no_name_adds_a_line(market: Market, person: Person) {
  require market.people.has(person)
  claim if reassign(market) returns outcome {
    outcome.explanations.get(person.name) is some(explanation)
      and has_lines("{explanation}", 1 + rank(person, outcome.holdings.get(person.name)))
  }
}

// 5. The terms that the promises use.

// Whether these holdings give the market's items to its people, and none to more than it has
// places.
pub spec fn is_allocation(market: Market, holdings: Map<Text, Text>) -> Bool {
  every name, item in holdings {
    market.items.has(item)
      and market.priority.has(name)
      and holders_of(holdings, item).size <= market.places_of(item)
  }
}

pub spec fn holders_of(holdings: Map<Text, Text>, item: Text) -> [Text] {
  claim is_distinct(result)
  claim every name: Text { result.has(name) == (holdings.get(name) == item) }

  holdings.keys().filter(name => holdings.get(name) == item)
}

// Whether everyone whom these holdings put in a closed item held it already.
pub spec fn respects_closing(market: Market, holdings: Map<Text, Text>) -> Bool {
  every person in market.people {
    if holdings.get(person.name) is some(item) and market.closed.has(item) { person.holds == item }
  }
}

// Whether someone would rather have their item in `after` than their item in `before`.
pub spec fn helps_someone(market: Market, before: Map<Text, Text>, after: Map<Text, Text>) -> Bool {
  any person in market.people {
    rank(person, after.get(person.name)) < rank(person, before.get(person.name))
  }
}

// Whether two markets are the same, except perhaps for the ranking of the person at one position.
pub spec fn differs_in_one_ranking(market: Market, other: Market, position: Int) -> Bool {
  differs_only_in_rankings(market, other)
    and 0 <= position < market.people.size
    and every each, person in market.people {
      each == position or other.people[each].ranking == person.ranking
    }
}

// Whether two markets are the same, except perhaps for anyone's ranking.
pub spec fn differs_only_in_rankings(market: Market, other: Market) -> Bool {
  other.items == market.items
    and (every item: Text { other.places_of(item) == market.places_of(item) })
    and (every item: Text { other.closed.has(item) == market.closed.has(item) })
    and other.priority == market.priority
    and other.people.size == market.people.size
    and every position, person in market.people {
      other.people[position].name == person.name and other.people[position].holds == person.holds
    }
}

// Whether someone who misreported would truly rather have their item in `honest`.
pub spec fn hurts_a_liar(
  market: Market,
  misreported: Market,
  honest: Map<Text, Text>,
  dishonest: Map<Text, Text>,
) -> Bool {
  any position, person in market.people {
    misreported.people.get(position) is some(reported)
      and reported.ranking != person.ranking
      and rank(person, dishonest.get(person.name)) > rank(person, honest.get(person.name))
  }
}

// Whether each trade for a closed item is its holder's with themselves.
pub spec fn only_keeps_closed_items(market: Market, outcome: Outcome) -> Bool {
  every circle in outcome.circles {
    every trade in circle.trades {
      if market.closed.has(trade.item) {
        trade.offered_by == trade.person and trade.right is :holder
      }
    }
  }
}

// Whether a roster names just an item's holders, once each, its other places are free, and it
// says whether the item is closed.
pub spec fn is_right_roster(market: Market, outcome: Outcome, item: Text, roster: Roster) -> Bool {
  roster.item == item
    and is_distinct(roster.people)
    and (every name: Text {
      roster.people.has(name) == (outcome.holdings.get(name) == item)
    })
    and roster.free >= 0
    and roster.people.size + roster.free == market.places_of(item)
    and roster.is_closed == market.closed.has(item)
}

// Whether a person's explanation names what they got, says whether that's closed, and names each
// closed item that they ranked higher. For each open one, it has a trade that gave it to someone
// else in an earlier circle, and was the last to give it to anyone.
pub spec fn is_explained(market: Market, outcome: Outcome, person: Person) -> Bool {
  explanation = outcome.explanations.get(person.name) else return false
  got = outcome.holdings.get(person.name)
  explanation.got?.item == got
    and (if explanation.got is some(own) { own.person == person.name and took_place(outcome, own) })
    and explanation.stays_in_closed_item == (got is some(item) and market.closed.has(item))
    and explanation.missed.size + explanation.closed.size == rank(person, got)
    and covers_choices(person.ranking, market.closed, explanation.missed, explanation.closed)
    and every trade in explanation.missed {
      took_place(outcome, trade)
        and is_last_for_its_item(outcome, trade)
        and trade.person != person.name
        and if explanation.got is some(own) { trade.circle < own.circle }
    }
}

// Whether a trade really happened.
pub spec fn took_place(outcome: Outcome, trade: Trade) -> Bool {
  outcome.circles.get(trade.circle) is some(circle)
    and circle.trades.has(trade)
    and outcome.holdings.get(trade.person) == trade.item
}

pub spec fn is_last_for_its_item(outcome: Outcome, trade: Trade) -> Bool {
  every number, circle in outcome.circles {
    every other in circle.trades { other.item != trade.item or number <= trade.circle }
  }
}
