// Shortens one example's mismatches for the report's text, so that one mistake can't flood it.

import ./matching { Mismatch }
import ./path { without_positions }

const max_shown_per_place = 3
const max_value_chars = 200

// A place is a path without its list positions, such as rows[].id.
type Line = shown(read Mismatch) | more(count: Int, place: Text)

pub fn lines(mismatches: [Mismatch]) -> List<Text> {
  abridge(mismatches).map(line => match line {
    :shown(mismatch) => "{with_short_value(mismatch)}"
    :more(count, place) => "and {count.with_commas()} more at {place}"
  })
}

// Keeps the first few mismatches at each place, and counts the rest where the next would have been.
fn abridge(mismatches: [Mismatch]) -> List<Line> {
  places = mismatches.map(mismatch => without_positions(mismatch.path))
  var totals = Map<Text, Int>()
  for place in places { totals.increment(place) }

  var kept = List<Line>(), so_far = Map<Text, Int>()
  for i, place in places {
    earlier = so_far.get(place) else 0
    if earlier < max_shown_per_place {
      kept.push(:shown(mismatches[i]))
    } else if earlier == max_shown_per_place {
      kept.push(:more(totals[place] - earlier, place))
    }

    so_far.increment(place)
  }

  kept
}

fn with_short_value(mismatch: Mismatch) -> Mismatch {
  Mismatch {
    path: mismatch.path,
    expected: mismatch.expected,
    found: mismatch.found.map(shortened),
  }
}

fn shortened(value: Str) -> Text {
  start = value.first_chars(max_value_chars)
  if start.size < value.size { "{start}..." } else { start }
}
