// Laying stretches of time out across the view.
import ./span { Span }

// Bands that are narrower than this, as a percentage of the view, can't be told apart.
const thinnest = 0.1

pub data Band<T> { what: T, start: Int, end: Int }

// A band's place, as percentages of the view.
pub data Piece<T> { what: T, left: F64, width: F64 }

// Bands are cut to the view. A sliver is drawn only if it's clear of the last, so a log with any
// number of them is still a small drawing.
pub fn bands_in<T: Copy>(bands: [Band<T>], span: Span) -> List<Piece<T>> {
  var pieces = List<Piece<T>>(), clear_from = 0.0
  for band in bands {
    if band.end <= span.start or band.start >= span.end() { continue }
    left = 100.0 * span.place(max(band.start, span.start))
    width = 100.0 * span.place(min(band.end, span.end())) - left
    if width < thinnest {
      if left < clear_from { continue }
      clear_from = left + thinnest
    }

    pieces.push(Piece { what: band.what, left, width })
  }

  pieces
}
