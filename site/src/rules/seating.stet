// Where the candles stand when the table changes its length.
import ./footing
import ./huddle { joining_width }

// Two candles that are this far apart don't share a flame.
const apart = joining_width + 1

// Each candle's place as someone last left them, and the table's half width at the time. Every
// other table is laid from this, and not from the one before, so going back restores each place.
pub data Seating { places: List<Int>, half_width: F64 }

// Each candle's place on another table, where they have to stay within `reach` of the middle.
pub fn Seating.places_on(self, half_width: F64, reach: Int) -> List<Int> {
  order = List.filled_by(@places.size, index => index).sorted_by(index => @places[index])
  row = order.map(index => @places[index])
  wanted = row.map(x => footing.nearest_place(F64(x) * half_width / @half_width))
  var places = @places
  for rank, x in spaced(row, wanted, reach) { places[order[rank]] = x }
  places
}

// Neighbors that are close enough to share a flame keep their distance, and no others come so
// close.
spec fn keeps_gap(row: [Int], places: [Int], i: Int) -> Bool {
  require 0 < i < row.size, i < places.size

  (was, now) = (row[i] - row[i - 1], places[i] - places[i - 1])
  if was <= joining_width { now == was } else { now > joining_width }
}

// Moves a row, which goes from left to right, toward the `wanted` places.
fn spaced(row: [Int], wanted: [Int], reach: Int) -> List<Int> {
  require wanted.size == row.size, (row.size - 1) * apart <= 2 * reach
  require every i in 1..row.size { row[i - 1] <= row[i] }
  claim result.size == row.size and every x in result { -reach <= x <= reach }
  claim every i in 1..row.size { keeps_gap(row, result, i) }

  var places = List<Int>()
  for i, x in wanted {
    invariant every k in 1..i { keeps_gap(row, places, k) }
    invariant every place in places { place >= -reach }

    if i == 0 {
      places.push(max(x, -reach))
    } else {
      gap = row[i] - row[i - 1]
      places.push(if gap < apart { places[i - 1] + gap } else { max(x, places[i - 1] + apart) })
    }
  }

  // That may have pushed some off the right end.
  spec pushed = places
  for i in reverse 0..row.size {
    // None is pulled back further than its neighbors on the right could need.
    invariant every k in i..row.size {
      max(-reach, min(pushed[k], reach - (row.size - 1 - k) * apart)) <= places[k]
        and places[k] <= min(pushed[k], reach)
    }

    limit = if i + 1 < row.size { places[i + 1] - min(row[i + 1] - row[i], apart) } else { reach }
    places[i] = min(places[i], limit)
  }

  places
}
