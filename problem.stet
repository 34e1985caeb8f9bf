// Why a market is refused, and in what words.

import ./lines { is_one_line, one_line }

// A way in which a market contradicts itself. Carrying on would mean guessing who holds or wants
// what.
pub type Problem =
  | repeated_item(item: Text)
  | places_for_unknown_item(item: Text)
  | no_places(item: Text)
  | closes_unknown_item(item: Text)
  | repeated_person(person: Text)
  | holds_unknown_item(person: Text, item: Text)
  | two_holders(item: Text, first: Text, second: Text)
  | too_many_holders(person: Text, item: Text, places: Int)
  | ranks_unknown_item(person: Text, item: Text)
  | ranks_item_twice(person: Text, item: Text)
  | unknown_in_priority(person: Text)
  | repeated_in_priority(person: Text)
  | missing_from_priority(person: Text)

Problem is Shown {
  fn text(self) -> Text {
    claim is_one_line(result)

    one_line(match self {
      :repeated_item(item) => "{item} is listed twice among the items"
      :places_for_unknown_item(item) => "{item} is given places, but isn't among the items"
      :no_places(item) => "{item} has no places"
      :closes_unknown_item(item) => "{item} is closed, but isn't among the items"
      :repeated_person(person) => "{person} is listed twice among the people"
      :holds_unknown_item(person, item) => "{person} holds {item}, which isn't among the items"
      :two_holders(item, first, second) => "{item} is held by both {first} and {second}"
      :too_many_holders(person, item, places) => {
        "{person} holds {item}, whose {places} places are already held"
      }
      :ranks_unknown_item(person, item) => "{person} ranks {item}, which isn't among the items"
      :ranks_item_twice(person, item) => "{person} ranks {item} twice"
      :unknown_in_priority(person) => "{person} is in the priority order, but not among the people"
      :repeated_in_priority(person) => "{person} is in the priority order twice"
      :missing_from_priority(person) => "{person} is missing from the priority order"
    })
  }
}

// The parts of a market, in the order in which they're checked.
pub type Stage = items | places | closed | people | holdings | rankings | priority

pub spec fn stage(problem: Problem) -> Stage {
  match problem {
    :repeated_item(_) => :items
    :places_for_unknown_item(_) | :no_places(_) => :places
    :closes_unknown_item(_) => :closed
    :repeated_person(_) => :people
    :holds_unknown_item(_, _) | :two_holders(_, _, _) | :too_many_holders(_, _, _) => :holdings
    :ranks_unknown_item(_, _) | :ranks_item_twice(_, _) => :rankings
    :unknown_in_priority(_) | :repeated_in_priority(_) | :missing_from_priority(_) => :priority
  }
}
