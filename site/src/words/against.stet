// Saying how the blows compare with the shock rating.
import ../rules/event { Event }
import ../rules/rating { Rating, count_overs, event_against, is_over, may_be_over, printed }
import ../rules/reading { Amount, Reading }

fn in_g(amount: Amount) -> Text { Reading { amount, is_minimum: false }.text(:g) }

// An event's cell in the report.
pub fn against_text(event: Event, rating: Rating?) -> Text {
  claim result.ends_with(" over") == is_over(event, rating)
  claim (result == "can't tell") == may_be_over(event, rating)
  claim result.is_empty() == (rating is none or event.peak() is none)

  // A minimum stays a minimum.
  claim if rating is not none and event.peak() is some(peak) {
    peak.is_minimum == (result.starts_with("at least ") or result == "can't tell")
  }

  // The figure is the difference between the rating and the peak as it's printed.
  claim if rating is some(most) and event.peak() is some(peak) and not may_be_over(event, rating) {
    every gap: Amount {
      if gap == (printed(peak) - most).abs() {
        figure = Reading { amount: gap, is_minimum: peak.is_minimum }.text(:g)
        side = if printed(peak) > most { "over" } else { "under" }
        result == if gap == 0 { "at the rating" } else { "{figure} {side}" }
      }
    }
  }

  found = event_against(event, rating) else return ""
  match found {
    :over(excess) => "{excess.text(:g)} over"
    :at_rating => "at the rating"
    :under(room) => "{in_g(room)} under"
    :cant_tell => "can't tell"
  }
}

// The line under the page's headline.
pub fn rating_sentence(events: [Event], rating: Rating) -> Text? {
  spec over = events.count(event => is_over(event, rating))
  spec in_doubt = events.count(event => may_be_over(event, rating))
  spec named = "the {in_g(rating)} rating"
  claim (result is none) == every event in events { event.peak() is none }

  // It gives the all clear only if every peak was measured, and none was over.
  claim if result is some(line) {
    line.starts_with("Every ") == every event in events { is_within(event, rating) }
  }

  // It counts the events that were over, and those that may have been.
  claim if over > 0 and in_doubt == 0 { result == some("{were(over)} over {named}.") }
  claim if over > 0 and in_doubt > 0 {
    result == some("At least {were(over)} over {named}. For {in_doubt} more, {unmeasured}.")
  }

  claim if over == 0 and in_doubt > 0 {
    result == some("For {in_doubt.with_noun("event")}, {unmeasured} whether {named} was exceeded.")
  }

  if events.all(event => event.peak() is none) { return none }
  (overs, the_rating) = (count_overs(events, rating), "the {in_g(rating)} rating")
  prove every event in events {
    is_within(event, rating) == not (is_over(event, rating) or may_be_over(event, rating))
  }

  prove (over == 0 and in_doubt == 0) == every event in events { is_within(event, rating) }
  match (overs.certain, overs.in_doubt) {
    (0, 0) => "Every recorded blow was within {the_rating}."
    (0, unsure) =>
      "For {unsure.with_noun("event")}, {unmeasured} whether {the_rating} was exceeded."
    (count, 0) => "{were(count)} over {the_rating}."
    (count, unsure) => "At least {were(count)} over {the_rating}. For {unsure} more, {unmeasured}."
  }
}

spec fn is_within(event: Event, rating: Rating) -> Bool {
  if event.peak() is some(peak) { not peak.is_minimum and printed(peak) <= rating } else { true }
}

const unmeasured = "the sensor reached its limit, so the log can't tell"

fn were(count: Int) -> Text {
  if count == 1 { "1 event was" } else { "{count} events were" }
}
