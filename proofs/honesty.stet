// Why misreporting never pays. Anything that a person prefers to their honest result goes to a
// circle that trades while they're still waiting. By induction on those circles, each one forms
// again whatever that person reports, though perhaps at another time, and so takes the same items.
part of promises

// A run of the true market, and one in which the liar's ranking was changed.
spec data Runs { market: Market, misreported: Market, liar: Size, real: Ledger, lied: Ledger }

spec fn Runs.are_complete(self) -> Bool {
  differs_in_one_ranking(@market, @misreported, @liar)
    and is_complete(@market, @real)
    and is_complete(@misreported, @lied)
}

// Whether a trade from the honest run is made in the other run too.
spec fn Runs.repeats(self, trade: Trade) -> Bool {
  @lied.by_person.get(trade.person) is some(again)
    and again.item == trade.item
    and again.offered_by == trade.offered_by
}

spec fn Runs.repeats_before(self, circle: Int) -> Bool {
  every _, trade in @real.by_person {
    if trade.circle < circle { @repeats(trade) }
  }
}

// Whether the liar is in the market, but not in this circle of the honest run.
spec fn Runs.liar_waits(self, circle: Int) -> Bool {
  liar = @market.people[@liar]
  0 <= circle < circle_of(@real, liar.name) and not has_left(@real, liar, circle)
}

// What the induction has when it reaches a circle.
spec fn Runs.has_reached(self, circle: Int) -> Bool {
  @are_complete() and @liar_waits(circle) and @repeats_before(circle)
}

// Whether someone is still in the other run's market, just before its circle `time`.
spec fn Runs.is_present(self, name: Text, time: Int) -> Bool {
  every person in @misreported.people {
    if person.name == name { not has_left(@lied, person, time) }
  }
}

spec fn Runs.are_all_present(self, circle: Int, time: Int) -> Bool {
  every name, trade in @real.by_person {
    if trade.circle == circle { @is_present(name, time) }
  }
}

spec fn Runs.trades_at(self, name: Text, time: Int) -> Bool {
  @lied.by_person.get(name) is some(trade) and trade.circle == time
}

proof fn Runs.liar_gains_nothing(self) {
  require @are_complete()

  spec liar = @market.people[@liar]
  claim rank(liar, item_of(@lied, liar.name)) >= rank(liar, item_of(@real, liar.name))

  maps_agree(@real)
  maps_agree(@lied)
  gets_best_remaining(@market, @real, liar)
  place = rank(liar, item_of(@lied, liar.name))
  if place < rank(liar, item_of(@real, liar.name))
      and @real.by_item.get(liar.ranking[place]) is some(trade) {
    @circles_repeat(trade.circle)
    prove @repeats(trade)
  }
}

// The induction: every circle that the liar waits through forms again.
proof fn Runs.circles_repeat(self, circle: Int) {
  require @are_complete() and @liar_waits(circle)
  decreases circle
  claim @repeats_before(circle + 1)

  maps_agree(@real)
  if circle > 0 { @circles_repeat(circle - 1) }
  prove every _, trade in @real.by_person {
    if trade.circle == circle { @is_present(trade.person, 0) }
  } by {
    _ = @member(circle, trade)
  }

  @circle_repeats(circle, 0)
}

// Moves on to the last time at which the circle's people are all present. One of them then trades,
// and so they all do.
proof fn Runs.circle_repeats(self, circle: Int, time: Int) {
  require @has_reached(circle)
    and 0 <= time <= @lied.circles.size
    and @are_all_present(circle, time)
  decreases @lied.circles.size - time
  claim every _, trade in @real.by_person {
    if trade.circle == circle { @repeats(trade) }
  }

  maps_agree(@real)
  if time < @lied.circles.size and @are_all_present(circle, time + 1) {
    @circle_repeats(circle, time + 1)
  } else {
    prove every _, leaving in @real.by_person {
      if leaving.circle == circle and not @is_present(leaving.person, time + 1) {
        every _, trade in @real.by_person {
          if trade.circle == circle { @repeats(trade) }
        }
      }
    } by {
      @leaves_by_a_trade(circle, time, leaving)
      offerer_trades_too(@real, leaving)
      if @trades_at(leaving.person, time) {
        @all_trade(circle, time, leaving)
      } else if @real.by_person.get(leaving.offered_by) is some(next) {
        // They left with nothing, so their item has just gone, and its offerer with it.
        @all_trade(circle, time, next)
      }
    }

    prove every _, trade in @real.by_person {
      if trade.circle == circle { not @is_present(trade.person, @lied.circles.size) }
    } by {
      _ = @member(circle, trade)
    }
  }
}

// The position of someone in the circle, who reports the same ranking in both runs.
spec fn Runs.member(self, circle: Int, trade: Trade) -> Int {
  require @are_complete() and @liar_waits(circle) and @real.has(trade) and trade.circle == circle
  claim 0 <= result < @market.people.size
  claim @market.people[result].name == trade.person
    and @misreported.people[result] == @market.people[result]
  claim is_favorite(@real, @market.people[result], trade)

  prove is_allowed(@market, @real, trade)

  position_of(@market, trade.person)
}

spec fn position_of(market: Market, name: Text) -> Int {
  market.people.find_where(person => person.name == name) else market.people.size
}

// An item that went before the circle goes to someone who did too.
proof fn Runs.same_winner(self, circle: Int, again: Trade) {
  require @has_reached(circle) and @lied.has(again) and was_taken(@real, again.item, circle)
  claim has_traded(@real, again.person, circle)

  maps_agree(@real)
  maps_agree(@lied)
  if @real.by_item.get(again.item) is some(trade) { prove @repeats(trade) }
}

// Someone who had left before the circle offers nothing in the other run but what they did then.
proof fn Runs.offers_what_is_gone(self, circle: Int, position: Int, offer: Trade) {
  require @has_reached(circle) and @lied.has(offer) and 0 <= position < @market.people.size
  require @market.people[position].name == offer.offered_by
    and has_left(@real, @market.people[position], circle)
  claim was_taken(@real, offer.item, circle)

  maps_agree(@real)
  maps_agree(@lied)
  offerer_trades_too(@lied, offer)
  if @lied.by_person.get(offer.offered_by) is some(again) {
    person = @market.people[position]
    gets_best_remaining(@misreported, @lied, person)
    if not has_traded(@real, person.name, circle) { @same_winner(circle, again) }

    prove has_traded(@real, offer.offered_by, circle)
    offers_once(@lied, again)
  }

  if @real.by_person.get(offer.offered_by) is some(own) { offers_once(@real, own) }
}

// One of the circle's items points at the same person in both runs, as long as they're present.
proof fn Runs.same_offerer(self, circle: Int, trade: Trade, again: Trade) {
  require @has_reached(circle) and @real.has(trade) and trade.circle == circle
  require @lied.has(again)
    and again.item == trade.item
    and @is_present(trade.offered_by, again.circle)
  claim again.offered_by == trade.offered_by

  offerer_trades_too(@real, trade)
  offerer_trades_too(@lied, again)
  prove is_allowed(@market, @real, trade) and is_allowed(@misreported, @lied, again)
  if @real.by_person.get(trade.offered_by) is some(next) {
    maps_agree(@real)
    prove is_allowed(@market, @real, next)
  }

  if @lied.by_person.get(again.offered_by) is some(next) {
    maps_agree(@lied)
    prove is_allowed(@misreported, @lied, next)
  }

  one = position_of(@market, trade.offered_by)
  other = position_of(@misreported, again.offered_by)
  prove one < @market.people.size and other < @market.people.size
  if has_left(@real, @market.people[other], circle) { @offers_what_is_gone(circle, other, again) }
  prove not has_left(@real, @market.people[other], circle)
  prove not has_left(@lied, @misreported.people[one], again.circle)
}

// While the circle's people are all present, so are its items. One that goes takes its offerer.
proof fn Runs.item_remains(self, circle: Int, time: Int, trade: Trade) {
  require @has_reached(circle)
    and @are_all_present(circle, time)
    and @real.has(trade)
    and trade.circle == circle
  claim if @lied.by_item.get(trade.item) is some(again) and again.circle <= time {
    again.circle == time
      and again.offered_by == trade.offered_by
      and @trades_at(trade.offered_by, time)
  }

  maps_agree(@lied)
  offerer_trades_too(@real, trade)
  if @lied.by_item.get(trade.item) is some(again) and again.circle <= time {
    prove @is_present(trade.offered_by, time)
    @same_offerer(circle, trade, again)
    offerer_trades_too(@lied, again)
    if @real.by_person.get(trade.offered_by) is some(next) { _ = @member(circle, next) }
  }
}

// The first of the circle's people to leave either trades, or sees their item traded.
proof fn Runs.leaves_by_a_trade(self, circle: Int, time: Int, trade: Trade) {
  require @has_reached(circle)
    and @are_all_present(circle, time)
    and @real.has(trade)
    and trade.circle == circle
  require not @is_present(trade.person, time + 1)
  claim @trades_at(trade.person, time) or @trades_at(trade.offered_by, time)

  _ = @member(circle, trade)
  @item_remains(circle, time, trade)
}

// The first to trade gets the same item: it's still there, and all that's better went elsewhere.
proof fn Runs.passes_it_on(self, circle: Int, time: Int, trade: Trade) {
  require @has_reached(circle)
    and @are_all_present(circle, time)
    and @real.has(trade)
    and trade.circle == circle
  require @trades_at(trade.person, time)
  claim @repeats(trade) and @trades_at(trade.offered_by, time)

  maps_agree(@lied)
  person = @misreported.people[@member(circle, trade)]
  @item_remains(circle, time, trade)
  gets_best_remaining(@misreported, @lied, person)

  // They do no worse, and the next step shows that they do no better.
  prove rank(person, item_of(@lied, person.name)) <= rank(person, trade.item)
  if @lied.by_person.get(person.name) is some(again)
      and rank(person, again.item) < rank(person, trade.item) {
    @same_winner(circle, again)
  }
}

// Once one of the circle's people trades, the same goes for the next, and so all the way round.
proof fn Runs.all_trade(self, circle: Int, time: Int, first: Trade) {
  require @has_reached(circle)
    and @are_all_present(circle, time)
    and @real.has(first)
    and first.circle == circle
  require @trades_at(first.person, time)
  claim every _, trade in @real.by_person {
    if trade.circle == circle { @repeats(trade) }
  }

  maps_agree(@real)
  trades = @real.circles[circle].trades
  prove every trade in trades {
    if @trades_at(trade.person, time) { @repeats(trade) and @trades_at(trade.offered_by, time) }
  } by {
    @passes_it_on(circle, time, trade)
  }

  if trades.find(first) is some(start) {
    prove every seat in 0..trades.size { @trades_at(trades[seat].person, time) } by {
      @goes_round(trades, circle, time, start, seat)
    }
  }
}

proof fn Runs.goes_round(self, trades: [Trade], circle: Int, time: Int, from: Int, to: Int) {
  require is_circle(trades, circle) and 0 <= from < trades.size and 0 <= to < trades.size
  require every trade in trades {
    if @trades_at(trade.person, time) { @trades_at(trade.offered_by, time) }
  }

  require @trades_at(trades[from].person, time)
  decreases if from <= to { to - from } else { to + trades.size - from }
  claim @trades_at(trades[to].person, time)

  if from != to {
    @goes_round(trades, circle, time, next_seat(from, trades.size), to)
  }
}
