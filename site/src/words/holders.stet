// Saying who had the crate.
import ../rules/custody { Custody }
import ../rules/event { Event }

pub fn who_had_it(custody: Custody, event: Event) -> Text { custody.holders_of(event).join(" or ") }

// For the line under the headline, and for an event's account.
pub fn holder_sentence(custody: Custody, event: Event) -> Text {
  opening = if custody.holders_of(event).size > 1 { "Who had it is disputed" } else { "Who had it" }
  names = who_had_it(custody, event)
  "{opening}: {names}{if names.ends_with(".") { "" } else { "." }}"
}
