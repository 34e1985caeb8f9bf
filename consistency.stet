// What it means for a market to be consistent, and to have each problem. These definitions are only
// used in proofs, and share no code with check.stet, which is proved to agree with them.
part of market

// Whether a market says just one thing about who holds and wants what, and who comes first.
pub spec fn Market.is_consistent(self) -> Bool {
  is_distinct(@items)
    and has_sound_places(@places, @items)
    and has_sound_closing(@closed, @items)
    and has_distinct_names(@people)
    and has_sound_holdings(self)
    and (every person in @people { has_sound_ranking(person, @items) })
    and names_everyone_once(@priority, @people)
}

pub spec fn is_distinct(names: [Text]) -> Bool {
  every i, name in names {
    every j in 0..i { names[j] != name }
  }
}

pub spec fn has_sound_places(places: Map<Text, Int>, items: [Text]) -> Bool {
  every item, count in places { items.has(item) and count >= 1 }
}

pub spec fn has_sound_closing(closed: Set<Text>, items: [Text]) -> Bool {
  every item in closed { items.has(item) }
}

pub spec fn has_distinct_names(people: [Person]) -> Bool {
  every i, person in people {
    every j in 0..i { people[j].name != person.name }
  }
}

// Each holder's item exists, and has a place that the people before them don't hold.
pub spec fn has_sound_holdings(market: Market) -> Bool {
  every i, person in market.people {
    if person.holds is some(item) {
      market.items.has(item) and count_holders(market.people[..i], item) < market.places_of(item)
    }
  }
}

pub spec fn count_holders(people: [Person], item: Text) -> Int {
  people.count(person => person.holds == item)
}

pub spec fn has_sound_ranking(person: Person, items: [Text]) -> Bool {
  is_distinct(person.ranking) and every item in person.ranking { items.has(item) }
}

pub spec fn names_everyone_once(priority: [Text], people: [Person]) -> Bool {
  is_distinct(priority)
    and (every name in priority {
      any person in people { person.name == name }
    })
    and every person in people { priority.has(person.name) }
}

// Whether the people and the item that a problem names are at fault in just the way that it says.
pub spec fn Market.has_problem(self, problem: Problem) -> Bool {
  match problem {
    :repeated_item(item) => has_twice(@items, item)
    :places_for_unknown_item(item) => @places.has(item) and not @items.has(item)
    :no_places(item) => @items.has(item) and @places_of(item) < 1
    :closes_unknown_item(item) => @closed.has(item) and not @items.has(item)
    :repeated_person(name) => any i, person in @people {
      person.name == name and any j in 0..i { @people[j].name == name }
    }
    :holds_unknown_item(name, item) => not @items.has(item)
      and any person in @people { person.name == name and person.holds == item }
    :two_holders(item, first, second) => @places_of(item) == 1
      and first != second
      and any i, person in @people {
        person.name == second
          and person.holds == item
          and any j in 0..i { @people[j].name == first and @people[j].holds == item }
      }
    :too_many_holders(name, item, places) => places == @places_of(item)
      and places > 1
      and any i, person in @people {
        person.name == name and person.holds == item and count_holders(@people[..i], item) == places
      }
    :ranks_unknown_item(name, item) => not @items.has(item)
      and any person in @people { person.name == name and person.ranking.has(item) }
    :ranks_item_twice(name, item) => any person in @people {
      person.name == name and has_twice(person.ranking, item)
    }
    :unknown_in_priority(name) => @priority.has(name) and not @has_person(name)
    :repeated_in_priority(name) => has_twice(@priority, name)
    :missing_from_priority(name) => @has_person(name) and not @priority.has(name)
  }
}

// Whether the market has no problem that belongs to an earlier stage than this one.
pub spec fn Market.has_nothing_before(self, problem: Problem) -> Bool {
  every other: Problem {
    if @has_problem(other) { Int(stage(problem)) <= Int(stage(other)) }
  }
}

pub spec fn Market.has_person(self, name: Text) -> Bool {
  any person in @people { person.name == name }
}

pub spec fn has_twice(names: [Text], name: Text) -> Bool {
  any i, each in names {
    each == name and any j in 0..i { names[j] == name }
  }
}
