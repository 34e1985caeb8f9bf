#!/bin/sh
# Adds the package to a new program, whose own claims rest on the spec's promises.
set -eu

package=$PWD
program=$(mktemp -d)
trap 'rm -rf "$program"' EXIT
cd "$program"

stet new . tool empty
stet add "$package" local/circles

cat > src/main.stet <<'END'
import local/circles { Market, Person, reassign }
import local/circles/promises
import local/circles/rules { rank }

fn office_of(market: Market, person: Person) -> Text? {
  proved require market.people.has(person)
  claim if succeeds { rank(person, result) <= rank(person, person.holds) }
  claim if succeeds and person.holds is not none { result is not none }

  proof promises.nobody_is_worse_off(market, person)
  reassign(market).holdings.get(person.name)
}

fn seating(market: Market) -> Map<Text, Text> {
  claim if succeeds and market.places.is_empty() {
    every name, item in result {
      every other, held in result { other == name or held != item }
    }
  }

  proof promises.no_item_has_two_holders(market)
  reassign(market).holdings
}

pub fn shift(market: Market, at: Size) -> List<Text> {
  require at < market.items.size
  claim if succeeds { result.size <= (market.places.get(market.items[at]) else 1) }

  proof promises.every_roster_is_right(market, at)
  reassign(market).rosters[at].people
}

// These two fail if the promise about further trades leaves out a plan that fits.
pub proof fn an_item_each_fits(market: Market, plan: Map<Text, Text>) {
  require market.places.is_empty()
  require every name, item in plan {
    market.items.has(item)
      and market.priority.has(name)
      and every other, held in plan { other == name or held != item }
  }

  claim promises.is_allocation(market, plan)

  prove every _, item in plan { promises.holders_of(plan, item).size <= 1 } by {
    holders = promises.holders_of(plan, item)
    if holders.size > 1 { prove holders.has(holders[0]) and holders.has(holders[1]) }
  }
}

pub proof fn one_full_shift_fits(market: Market, plan: Map<Text, Text>, early: Text) {
  require market.items.has(early) and market.places.get(early) == plan.size
  require every name, item in plan { item == early and market.priority.has(name) }
  claim promises.is_allocation(market, plan)
}

pub proof fn every_gain_has_a_loser(market: Market, plan: Map<Text, Text>, person: Person) {
  require promises.is_allocation(market, plan) and market.people.has(person)
  require every each in market.people {
    every item in market.closed { plan.get(each.name) != item or each.holds == item }
  }

  claim if reassign(market) returns outcome
      and rank(person, plan.get(person.name)) < rank(person, outcome.holdings.get(person.name)) {
    promises.helps_someone(market, plan, outcome.holdings)
  }

  promises.no_further_trade_helps(market, plan)
}

pub proof fn no_lie_wins_an_office(market: Market, lied: Market, liar: Size, wanted: Text) {
  require promises.differs_in_one_ranking(market, lied, liar)

  spec person = market.people[liar]
  claim if reassign(market) returns honest and reassign(lied) returns dishonest {
    if rank(person, wanted) < rank(person, honest.holdings.get(person.name)) {
      dishonest.holdings.get(person.name) != wanted
    }
  }

  promises.misreporting_never_pays(market, lied, liar)
}

// The next two really change the rankings, so they fail if a promise's premise leaves a lie out.
pub fn office_by_lying(market: Market, liar: Size, lie: List<Text>) -> Text? {
  require liar < market.people.size

  spec person = market.people[liar]
  claim if succeeds and reassign(market) returns honest {
    rank(person, result) >= rank(person, honest.holdings.get(person.name))
  }

  var lied = copy market
  lied.people[liar].ranking = lie
  proof promises.misreporting_never_pays(market, lied, liar)
  reassign(lied).holdings.get(market.people[liar].name)
}

pub fn seating_by_lying(market: Market, lies: [List<Text>]) -> Map<Text, Text> {
  require lies.size == market.people.size
  claim if succeeds and reassign(market) returns honest {
    (every name: Text { result.get(name) == honest.holdings.get(name) })
      or any at, person in market.people {
        lies[at] != person.ranking
          and rank(person, result.get(person.name)) > rank(person, honest.holdings.get(person.name))
      }
  }

  people = List.filled_by(lies.size, at => Person { ..market.people[at], ranking: lies[at] })
  lied = Market { ..market, people }
  proof promises.misreporting_together_never_pays(market, lied)
  reassign(lied).holdings
}

pub proof fn every_loser_learns_who_won(market: Market, person: Person, position: Size) {
  require market.people.has(person) and position < person.ranking.size and market.closed.is_empty()
  claim if reassign(market) returns outcome
      and position < rank(person, outcome.holdings.get(person.name)) {
    outcome.explanations.get(person.name) is some(explanation)
      and explanation.missed.get(position) is some(trade)
      and outcome.holdings.get(trade.person) == person.ranking[position]
  }

  promises.every_miss_is_explained(market, person)
}

pub proof fn every_loser_learns_why(market: Market, person: Person, position: Size) {
  require market.people.has(person) and position < person.ranking.size

  spec item = person.ranking[position]
  claim if reassign(market) returns outcome
      and position < rank(person, outcome.holdings.get(person.name)) {
    outcome.explanations.get(person.name) is some(explanation) and if market.closed.has(item) {
      any choice in explanation.closed { choice.position == position and choice.item == item }
    } else {
      any trade in explanation.missed { outcome.holdings.get(trade.person) == item }
    }
  }

  promises.every_miss_is_explained(market, person)
}

pub fn office_after_closing(market: Market, person: Person, attic: Text) -> Text? {
  proved require market.people.has(person)
  claim if succeeds and result == attic { person.holds == attic }

  var closing = copy market
  closing.closed.add(attic)
  proof promises.nobody_moves_into_a_closed_item(closing)
  reassign(closing).holdings.get(person.name)
}

pub fn has_to_look_elsewhere(market: Market, person: Person) -> Bool {
  proved require market.people.has(person)
  claim if succeeds and result { person.holds is some(item) and market.closed.has(item) }

  proof promises.staying_in_a_closed_item_is_explained(market, person)
  proof promises.nobody_moves_into_a_closed_item(market)
  reassign(market).explanations[person.name].stays_in_closed_item
}

pub fn notice(market: Market, person: Person) -> Text {
  proved require market.people.has(person)
  claim if succeeds { not utf8_chars(result).has('\r') }

  proof promises.no_name_adds_a_line(market, person)
  "{reassign(market).explanations[person.name]}"
}

fn main() {
  ann = Person { name: "Ann", holds: "attic", ranking: ["garden"] }
  market = Market { items: ["attic", "garden"], people: [ann], priority: ["Ann"] }
  Console.print("{office_of(market, ann) else "nothing"} of {seating(market).size}")
}
END

stet prove --thorough
test "$(stet run)" = "garden of 1"
