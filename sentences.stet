// How an outcome prints. The sentences are for people to read, so they count circles and choices
// from 1. The line for a missed choice is in misses.stet.
part of outcome

Trade is Shown {
  fn text(self) -> Text {
    claim is_one_line(result)

    one_line(match (@right, @offered_by == @person) {
      (:holder, true) => "{@person} keeps {@item}"
      (:holder, false) => "{@person} gets {@item} from {@offered_by}"
      (:first_in_priority, true) => "{@person} claims {@item} by priority"
      (:first_in_priority, false) => "{@person} gets {@item} through {@offered_by}'s priority"
    })
  }
}

Circle is Shown {
  fn text(self) -> Text {
    claim is_one_line(result)

    trades = @trades.map(trade => "{trade}")
    proof joins_into_one_line(trades, "; ")
    trades.join("; ")
  }
}

Explanation is Shown {
  fn text(self) -> Text {
    claim has_lines(result, 1 + reasons(@missed, @closed).size)

    // If its lists cover a ranking, as they do in an outcome, every entry gets a line.
    claim every ranking: List<Text> {
      every closed_items: Set<Text> {
        if covers_choices(ranking, closed_items, @missed, @closed) {
          has_lines(result, 1 + @missed.size + @closed.size)
        }
      }
    }

    var text = @first_line()
    for position, reason in reasons(@missed, @closed) {
      invariant has_lines(text, 1 + position)

      line = reason.line(position)
      proof utf8_chars_join(text, "\n")
      text.add("\n")
      proof utf8_chars_join(text, line)
      text.add(line)
    }

    text
  }
}

fn Explanation.first_line(self) -> Text {
  warning = if @stays_in_closed_item { ", though it's closed" } else { "" }
  one_line(match @got {
    some(trade) => "{trade} in circle {trade.circle + 1}{warning}."
    none => "{@person} gets nothing."
  })
}

Roster is Shown {
  fn text(self) -> Text {
    claim is_one_line(result)

    people = if @people.is_empty() { "nobody" } else { @people.join(", ") }
    state = if @is_closed { "closed" } else if @free == 0 { "full" } else { "{@free} free" }
    one_line("{@item}: {people} ({state})")
  }
}
