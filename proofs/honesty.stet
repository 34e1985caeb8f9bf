// Why misreporting never pays. Suppose that nobody who misreports loses by it. By induction on the
// honest run's circles, each one then forms again, though perhaps at another time. Its honest
// people point as they did before. A liar in it can't do better, since all that's better goes to
// the earlier circles, and doesn't do worse, so they too take the same item.
part of promises

// A run of the true market, and one in which some rankings were changed.
spec data Runs { market: Market, misreported: Market, real: Ledger, lied: Ledger }

spec fn Runs.are_complete(self) -> Bool {
  differs_only_in_rankings(@market, @misreported)
    and is_complete(@market, @real)
    and is_complete(@misreported, @lied)
    and @no_liar_loses()
}

spec fn Runs.no_liar_loses(self) -> Bool {
  every position, person in @market.people {
    @misreported.people.get(position) == person
      or rank(person, item_of(@lied, person.name)) <= rank(person, item_of(@real, person.name))
  }
}

// Whether a trade from the honest run is made in the other run too.
spec fn Runs.repeats(self, trade: Trade) -> Bool {
  @lied.by_person.get(trade.person) is some(again)
    and again.item == trade.item
    and again.offered_by == trade.offered_by
}

spec fn Runs.repeats_before(self, circle: Int) -> Bool {
  every _, trade in @real.by_person {
    if trade.circle < circle { @repeats(trade) }
  }
}

// What the induction has when it reaches a circle.
spec fn Runs.has_reached(self, circle: Int) -> Bool {
  @are_complete() and 0 <= circle and @repeats_before(circle)
}

// Whether someone is still in the other run's market, just before its circle `time`.
spec fn Runs.is_present(self, name: Text, time: Int) -> Bool {
  every person in @misreported.people {
    if person.name == name { not has_left(@misreported, @lied, person, time) }
  }
}

spec fn Runs.are_all_present(self, circle: Int, time: Int) -> Bool {
  every name, trade in @real.by_person {
    if trade.circle == circle { @is_present(name, time) }
  }
}

spec fn Runs.trades_at(self, name: Text, time: Int) -> Bool {
  @lied.by_person.get(name) is some(trade) and trade.circle == time
}

// This is what the promise cites, so it's about every two ledgers that give these outcomes.
proof fn runs_agree(market: Market, misreported: Market, honest: Outcome, dishonest: Outcome) {
  require differs_only_in_rankings(market, misreported)
  claim every real: Ledger {
    every lied: Ledger {
      if is_run(market, real, honest)
          and is_run(misreported, lied, dishonest)
          and not hurts_a_liar(market, misreported, honest.holdings, dishonest.holdings) {
        every name: Text { dishonest.holdings.get(name) == honest.holdings.get(name) }
      }
    }
  } by {
    Runs { market, misreported, real, lied }.nothing_changes()
  }
}

proof fn Runs.nothing_changes(self) {
  require @are_complete()
  claim every name: Text { item_of(@lied, name) == item_of(@real, name) }

  @circles_repeat(@real.circles.size)
  prove every name, again in @lied.by_person { @real.by_person.has(name) } by {
    position = position_of(@misreported, name)
    @gains_no_trade(@real.circles.size, position, again)
  }
}

// The induction: every circle forms again.
proof fn Runs.circles_repeat(self, count: Int) {
  require @are_complete() and 0 <= count <= @real.circles.size
  decreases count
  claim @repeats_before(count)

  if count > 0 {
    @circles_repeat(count - 1)
    @next_circle_repeats(count - 1)
  }
}

proof fn Runs.next_circle_repeats(self, circle: Int) {
  require @has_reached(circle)
  claim @repeats_before(circle + 1)

  maps_agree(@real)
  prove every _, trade in @real.by_person {
    if trade.circle == circle { @is_present(trade.person, 0) }
  } by {
    _ = @member(circle, trade)
  }

  @circle_repeats(circle, 0)
}

// Moves on to the last time at which the circle's people are all present. One of them then trades,
// and so they all do.
proof fn Runs.circle_repeats(self, circle: Int, time: Int) {
  require @has_reached(circle)
    and 0 <= time <= @lied.circles.size
    and @are_all_present(circle, time)
  decreases @lied.circles.size - time
  claim every _, trade in @real.by_person {
    if trade.circle == circle { @repeats(trade) }
  }

  maps_agree(@real)
  if time < @lied.circles.size and @are_all_present(circle, time + 1) {
    @circle_repeats(circle, time + 1)
  } else {
    prove every _, leaving in @real.by_person {
      if leaving.circle == circle and not @is_present(leaving.person, time + 1) {
        every _, trade in @real.by_person {
          if trade.circle == circle { @repeats(trade) }
        }
      }
    } by {
      @leaves_by_a_trade(circle, time, leaving)
      offerer_trades_too(@real, leaving)
      if @trades_at(leaving.person, time) {
        @all_trade(circle, time, leaving)
      } else if @real.by_person.get(leaving.offered_by) is some(next) {
        // They left with nothing, so their item has just gone, and its offerer with it.
        @all_trade(circle, time, next)
      }
    }

    // Nobody is left when the other run ends, so one of them does leave.
    prove every _, trade in @real.by_person {
      if trade.circle == circle { not @is_present(trade.person, @lied.circles.size) }
    } by {
      _ = @member(circle, trade)
    }
  }
}

// The position of someone in the circle. They're honest, or else get the same item in both runs.
spec fn Runs.member(self, circle: Int, trade: Trade) -> Int {
  require @has_reached(circle) and @real.has(trade) and trade.circle == circle
  claim 0 <= result < @market.people.size
  claim @market.people[result].name == trade.person
  claim is_favorite(@market, @real, @market.people[result], trade)
  claim @misreported.people[result] == @market.people[result]
    or item_of(@lied, trade.person) == trade.item
  claim rank(@misreported.people[result], trade.item) <= @misreported.people[result].ranking.size

  prove is_allowed(@market, @real, trade)

  position = position_of(@market, trade.person)
  prove position < @market.people.size
  proof @gets_no_better(circle, position, trade)
  proof gets_best_remaining(@misreported, @lied, @misreported.people[position])

  position
}

// All that one of the circle's people would rather have goes to the earlier circles again.
proof fn Runs.gets_no_better(self, circle: Int, position: Int, trade: Trade) {
  require @has_reached(circle) and @real.has(trade) and trade.circle == circle
  require 0 <= position < @market.people.size and @market.people[position].name == trade.person

  spec person = @market.people[position]
  claim rank(person, item_of(@lied, person.name)) >= rank(person, trade.item)

  maps_agree(@lied)
  if @lied.by_person.get(person.name) is some(again)
      and rank(person, again.item) < rank(person, trade.item) {
    @same_taker(circle, again)
  }
}

// A newcomer who had left with nothing before the circle gets nothing in the other run either.
proof fn Runs.gains_no_trade(self, circle: Int, position: Int, again: Trade) {
  require @has_reached(circle) and @lied.has(again) and 0 <= position < @market.people.size
  require @market.people[position].name == again.person
    and has_left(@market, @real, @market.people[position], circle)
  claim has_traded(@real, again.person, circle)

  person = @market.people[position]

  // Honest or not, they only get an item that they'd truly accept, and those all go to others.
  prove rank(person, again.item) <= person.ranking.size
  if not has_traded(@real, person.name, circle) { @same_taker(circle, again) }
}

spec fn position_of(market: Market, name: Text) -> Int {
  market.people.find_where(person => person.name == name) else market.people.size
}

// An item that filled before the circle is filled by the same people again.
proof fn Runs.same_taker(self, circle: Int, again: Trade) {
  require @has_reached(circle) and @lied.has(again) and was_taken(@real, again.item, circle)
  claim has_traded(@real, again.person, circle)

  maps_agree(@real)
  maps_agree(@lied)
  takers_hold_it(@real, again.item)
  takers_hold_it(@lied, again.item)
  fills_at_its_places(@market, @real, again.item)
  fills_at_its_places(@misreported, @lied, again.item)
  fits_in(takers(@real, again.item), takers(@lied, again.item))
}

// Someone who had left before the circle offers to nobody in the other run but whom they did then.
proof fn Runs.offers_as_before(self, circle: Int, position: Int, offer: Trade) {
  require @has_reached(circle) and @lied.has(offer) and 0 <= position < @market.people.size
  require @market.people[position].name == offer.offered_by
    and has_left(@market, @real, @market.people[position], circle)
  claim has_traded(@real, offer.person, circle)

  maps_agree(@real)
  offerer_trades_too(@lied, offer)
  if @lied.by_person.get(offer.offered_by) is some(again) {
    @gains_no_trade(circle, position, again)
    offers_once(@lied, again)
  }

  if @real.by_person.get(offer.offered_by) is some(own) { offers_once(@real, own) }
}

// Apart from the earlier circles' trades, one of the circle's items is offered by the same person
// in both runs, as long as they're present.
proof fn Runs.same_offerer(self, circle: Int, trade: Trade, again: Trade) {
  require @has_reached(circle) and @real.has(trade) and trade.circle == circle
  require @lied.has(again)
    and again.item == trade.item
    and not has_traded(@real, again.person, circle)
    and @is_present(trade.offered_by, again.circle)
  claim again.offered_by == trade.offered_by

  offerer_trades_too(@real, trade)
  offerer_trades_too(@lied, again)
  prove is_allowed(@market, @real, trade) and is_allowed(@misreported, @lied, again)
  if @real.by_person.get(trade.offered_by) is some(next) {
    maps_agree(@real)
    prove is_allowed(@market, @real, next)
  }

  if @lied.by_person.get(again.offered_by) is some(next) {
    maps_agree(@lied)
    prove is_allowed(@misreported, @lied, next)
  }

  one = position_of(@market, trade.offered_by)
  other = position_of(@misreported, again.offered_by)
  prove one < @market.people.size and other < @market.people.size
  if has_left(@market, @real, @market.people[other], circle) {
    @offers_as_before(circle, other, again)
  }

  prove not has_left(@market, @real, @market.people[other], circle)
  prove not has_left(@misreported, @lied, @misreported.people[one], again.circle)

  // Each was there when the item pointed at the other, so neither comes first.
  prove again.right == trade.right
  prove turn(@market, trade.offered_by) <= turn(@market, again.offered_by)
  prove turn(@market, again.offered_by) <= turn(@market, trade.offered_by)
}

// While the circle's people are all present, so are its items. One that goes takes its offerer.
proof fn Runs.item_remains(self, circle: Int, time: Int, trade: Trade) {
  require @has_reached(circle)
    and @are_all_present(circle, time)
    and @real.has(trade)
    and trade.circle == circle
  claim if @lied.filled_by(trade.item) is some(last) and last.circle <= time {
    last.circle == time and @trades_at(trade.offered_by, time)
  }

  if @lied.filled_by(trade.item) is some(last) and last.circle <= time {
    @has_a_later_taker(circle, trade)
    takers_hold_it(@lied, trade.item)
    maps_agree(@lied)
    if takers(@lied, trade.item).first_where(name => not has_traded(@real, name, circle))
        is some(name) {
      @takes_its_offerer(circle, time, trade, @lied.by_person[name])
    }
  }
}

// The earlier circles left a place for this trade, so their people alone can't fill its item.
proof fn Runs.has_a_later_taker(self, circle: Int, trade: Trade) {
  require @has_reached(circle) and @real.has(trade) and trade.circle == circle
  require @lied.filled_by(trade.item) is not none
  claim any name in takers(@lied, trade.item) { not has_traded(@real, name, circle) }

  takers_hold_it(@real, trade.item)
  takers_hold_it(@lied, trade.item)
  fills_at_its_places(@market, @real, trade.item)
  fills_at_its_places(@misreported, @lied, trade.item)
  if every name in takers(@lied, trade.item) { has_traded(@real, name, circle) } {
    fits_in(takers(@lied, trade.item), takers(@real, trade.item))

    // Then both runs have the same takers, yet this one isn't from an earlier circle.
    prove takers(@real, trade.item).has(trade.person)
  }
}

proof fn Runs.takes_its_offerer(self, circle: Int, time: Int, trade: Trade, again: Trade) {
  require @has_reached(circle)
    and @are_all_present(circle, time)
    and @real.has(trade)
    and trade.circle == circle
  require @lied.has(again) and again.item == trade.item and again.circle <= time
  require not has_traded(@real, again.person, circle)
  claim again.circle == time
    and again.offered_by == trade.offered_by
    and @trades_at(trade.offered_by, time)

  offerer_trades_too(@real, trade)
  prove @is_present(trade.offered_by, time)
  @same_offerer(circle, trade, again)
  offerer_trades_too(@lied, again)
  if @real.by_person.get(trade.offered_by) is some(next) { _ = @member(circle, next) }
}

// The first of the circle's people to leave either trades, or sees their item traded.
proof fn Runs.leaves_by_a_trade(self, circle: Int, time: Int, trade: Trade) {
  require @has_reached(circle)
    and @are_all_present(circle, time)
    and @real.has(trade)
    and trade.circle == circle
  require not @is_present(trade.person, time + 1)
  claim @trades_at(trade.person, time) or @trades_at(trade.offered_by, time)

  _ = @member(circle, trade)
  @item_remains(circle, time, trade)
}

// The first to trade gets the same item: it's still there, and all that's better went elsewhere.
proof fn Runs.passes_it_on(self, circle: Int, time: Int, trade: Trade) {
  require @has_reached(circle)
    and @are_all_present(circle, time)
    and @real.has(trade)
    and trade.circle == circle
  require @trades_at(trade.person, time)
  claim @repeats(trade) and @trades_at(trade.offered_by, time)

  maps_agree(@lied)
  position = @member(circle, trade)
  person = @market.people[position]
  @item_remains(circle, time, trade)
  gets_best_remaining(@misreported, @lied, @misreported.people[position])

  // They do no worse, and the next step shows that they do no better.
  prove rank(person, item_of(@lied, person.name)) <= rank(person, trade.item)
  @gets_no_better(circle, position, trade)
  @takes_its_offerer(circle, time, trade, @lied.by_person[trade.person])
}

// Once one of the circle's people trades, the same goes for the next, and so all the way round.
proof fn Runs.all_trade(self, circle: Int, time: Int, first: Trade) {
  require @has_reached(circle)
    and @are_all_present(circle, time)
    and @real.has(first)
    and first.circle == circle
  require @trades_at(first.person, time)
  claim every _, trade in @real.by_person {
    if trade.circle == circle { @repeats(trade) }
  }

  maps_agree(@real)
  trades = @real.circles[circle].trades
  prove every trade in trades {
    if @trades_at(trade.person, time) { @repeats(trade) and @trades_at(trade.offered_by, time) }
  } by {
    @passes_it_on(circle, time, trade)
  }

  if trades.find(first) is some(start) {
    prove every seat in 0..trades.size { @trades_at(trades[seat].person, time) } by {
      @goes_round(trades, circle, time, start, seat)
    }
  }
}

proof fn Runs.goes_round(self, trades: [Trade], circle: Int, time: Int, from: Int, to: Int) {
  require is_circle(trades, circle) and 0 <= from < trades.size and 0 <= to < trades.size
  require every trade in trades {
    if @trades_at(trade.person, time) { @trades_at(trade.offered_by, time) }
  }

  require @trades_at(trades[from].person, time)
  decreases if from <= to { to - from } else { to + trades.size - from }
  claim @trades_at(trades[to].person, time)

  if from != to {
    @goes_round(trades, circle, time, next_seat(from, trades.size), to)
  }
}
