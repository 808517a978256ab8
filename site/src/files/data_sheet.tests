test "a rating is from 3 to 1,000 g, with at most one decimal" {
  expect read_rating("3") == 3000 and read_rating("3.0") == 3000
  expect read_rating(" 29.9\u{a0}") == 29_900
  expect read_rating(each("1000", "1000.0", "1,000", "1,000.0")) == 1_000_000
}

test "a blank is no rating" { expect read_rating(each("", " \t")) is none }

test "anything else is refused with the reason" {
  for typed in ["2.9", "1000.1", "1,000.1", "-15", "0", "-0.5", "9007199254740991"] {
    expect read_rating(typed) fails BadRating.out_of_range
  }

  for typed in ["12.25", "15.00"] { expect read_rating(typed) fails BadRating.too_fine }
  for typed in ["lots", "15 g", "12,5", "1e2", "15.", ".", "15.-1", "15.0.0", "1 5", "NaN"] {
    expect read_rating(typed) fails BadRating.not_a_number
  }
}

test "every number of tenths in the range is taken, and reads back as the box shows it" {
  for tenths in 30..=10_000 {
    rating = read_rating("{tenths / 10}.{tenths % 10}") else panic("it isn't blank")
    expect rating == 100 * tenths and read_rating(rating_entry(rating)) == rating
  }
}

test "whatever is typed for a rating is taken or refused" (typed: Text) {
  rating = read_rating(typed) catch _ { return }
  expect (rating is none) == unicode.trim(typed).is_empty()
}
