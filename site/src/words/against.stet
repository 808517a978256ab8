// Saying how the blows compare with the shock rating.
import ../rules/event { Event }
import ../rules/rating { Rating, event_against, is_over, may_be_over, printed }
import ../rules/reading { Amount, Reading }

fn in_g(amount: Amount) -> Text { Reading { amount, is_minimum: false }.text(:g) }

// An event's cell in the report.
pub fn against_text(event: Event, rating: Rating?) -> Text {
  claim result.ends_with(" over") == is_over(event, rating)
  claim (result == "can't tell") == may_be_over(event, rating)
  claim result.is_empty() == (rating is none or event.peak() is none)

  // A minimum stays a minimum.
  claim if rating is not none and event.peak() is some(peak) {
    peak.is_minimum == (result.starts_with("at least ") or result == "can't tell")
  }

  // The figure is the difference between the rating and the peak as it's printed.
  claim if rating is some(most) and event.peak() is some(peak) and not may_be_over(event, rating) {
    every gap: Amount {
      figure = Reading { amount: gap, is_minimum: peak.is_minimum }.text(:g)
      (if gap > 0 and printed(peak) == most + gap { result == "{figure} over" })
        and (if gap > 0 and printed(peak) == most - gap { result == "{figure} under" })
        and (if printed(peak) == most { result == "at the rating" })
    }
  }

  found = event_against(event, rating) else return ""
  match found {
    :over(excess) => "{excess.text(:g)} over"
    :at_rating => "at the rating"
    :under(room) => "{in_g(room)} under"
    :cant_tell => "can't tell"
  }
}
