// Why the two lists go on covering a ranking as they grow.
part of misses

// Adding a person's next choice to the list where it belongs keeps all of them in order.
internal proof fn covers_one_more(
  ranking: [Text],
  closed_items: Set<Text>,
  before: Misses,
  after: Misses,
) {
  require covers_choices(ranking, closed_items, before.trades, before.closed)
  require before.count() < ranking.size

  spec item = ranking[before.count()]

  require if closed_items.has(item) {
    after.trades == before.trades
      and after.closed == before.closed + [ClosedChoice { position: before.count(), item }]
  } else {
    after.closed == before.closed
      and after.trades.last() is some(trade)
      and trade.item == item
      and after.trades == before.trades + [trade]
  }

  claim covers_choices(ranking, closed_items, after.trades, after.closed)
}
