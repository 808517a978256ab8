// Saying who had the crate.
import ../rules/custody { Custody }
import ../rules/event { Event }

pub fn who_had_it(custody: Custody, event: Event) -> Text { custody.holders_of(event).join(" or ") }
