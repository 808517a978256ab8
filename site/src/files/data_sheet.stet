// Reading the shock rating that someone has copied from the cabinet's data sheet.
import unicode
import ../rules/log { one_g }
import ../rules/rating { Rating }

pub table BadRating | reason: Str {
  not_a_number      | "The rating has to be a number from 3 to 1,000, such as 15 or 12.5."
  out_of_range      | "The rating has to be from 3 to 1,000 g."
  too_fine          | "The rating can have at most one decimal."
}

// A blank is no rating.
pub fn read_rating(typed: Str) -> Rating? {
  // The page itself writes the largest with a comma.
  text = unicode.trim(typed).replace("1,000", "1000")
  if text.is_empty() { return none }
  (whole, decimals) = text.cut('.')
  g = whole.to_int() else fail BadRating.not_a_number
  tenths = (decimals else "0").parse_digits(10) else fail BadRating.not_a_number
  if (decimals?.size else 0) > 1 { fail BadRating.too_fine }

  // This comes first, since a huge number would overflow.
  if not (0 <= g <= 1000) { fail BadRating.out_of_range }
  Rating.of(g * one_g + tenths * one_g / 10) else fail BadRating.out_of_range
}

// This reads back as the same rating.
pub fn rating_entry(rating: Rating) -> Text {
  (g, tenths) = (rating / one_g, rating % one_g / 100)
  if tenths == 0 { "{g}" } else { "{g}.{tenths}" }
}
