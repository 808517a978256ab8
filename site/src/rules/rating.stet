// Holding a blow against what the cabinet is built to take.
import ./event { Event }
import ./reading { Amount, Reading }

// It's in thousandths of a g, as a peak is, and has one decimal when it's written in g.
pub type Rating = Int where 3000 <= it <= 1_000_000 and it % 100 == 0

// How a peak compares with the rating, and by how much.
pub type Against = over(Reading) | at_rating | under(Amount) | cant_tell

pub fn against(peak: Reading, rating: Rating) -> Against {
  claim match result {
    :over(excess) => printed(peak) > rating
      and excess == Reading { amount: excess.amount, is_minimum: peak.is_minimum }
      and excess.amount == printed(peak) - rating
    :at_rating => not peak.is_minimum and printed(peak) == rating
    :under(room) => not peak.is_minimum and room > 0 and room == rating - printed(peak)
    :cant_tell => peak.is_minimum and printed(peak) <= rating
  }

  // Nobody is blamed for a blow that the cabinet was built to take.
  claim if result is :over(_) { peak.amount > rating }

  // No blow is cleared if the sensor couldn't measure it, or if it was over by 0.05 g or more.
  claim if result is :at_rating | :under(_) { not peak.is_minimum and peak.amount < rating + 50 }

  excess = peak.rounded(:g) - rating
  if excess > 0 { return :over(Reading { ..peak, amount: excess }) }
  if peak.is_minimum { return :cant_tell }
  if excess == 0 { :at_rating } else { :under(-excess) }
}

// For sorting by. One that can't be judged comes between those that were over and those under.
pub fn Against.excess(self) -> Int {
  match self {
    :over(excess) => excess.amount
    :under(room) => -room
    :at_rating | :cant_tell => 0
  }
}

// This is none if there's no rating, or the event has no peak.
pub fn event_against(event: Event, rating: Rating?) -> Against? {
  claim (result is none) == (rating is none or event.peak() is none)
  claim (result is some(:over(_))) == is_over(event, rating)
  claim (result is some(:cant_tell)) == may_be_over(event, rating)

  against(try event.peak(), try rating)
}

// `in_doubt` counts the events that may have been over, besides those that were.
pub data Overs { certain: Int, in_doubt: Int }

pub fn count_overs(events: [Event], rating: Rating?) -> Overs {
  claim result.certain == events.count(event => is_over(event, rating))
  claim result.in_doubt == events.count(event => may_be_over(event, rating))

  Overs {
    certain: events.count(event => event_against(event, rating) is some(:over(_))),
    in_doubt: events.count(event => event_against(event, rating) is some(:cant_tell)),
  }
}

// These are written apart from `against` and `Reading.rounded`, so that one slip can't change both.
pub spec fn printed(peak: Reading) -> Int {
  rest = peak.amount % 100
  peak.amount - rest + if rest >= 50 and not peak.is_minimum { 100 } else { 0 }
}

pub spec fn is_over(event: Event, rating: Rating?) -> Bool {
  rating is some(most) and event.peak() is some(peak) and printed(peak) > most
}

pub spec fn may_be_over(event: Event, rating: Rating?) -> Bool {
  rating is some(most) and event.peak() is some(peak) and peak.is_minimum and printed(peak) <= most
}
