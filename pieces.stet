// Writes steps out, by cutting each rule into pieces whose numbers all take the same step. A
// piece is a band that hasn't been merged with its neighbors yet.

import ./bands { Band, has_band }
import ./display { Display }
import ./range { Cut, Range }
import ./rule { Rule, covers }

// Returns the pieces of all the rules, with one for each step on each side of zero.
pub fn without_steps(rules: [Rule]) -> List<Band> {
  proved require every rule in rules { rule.range.is_proper() and rule.display.has_good_steps() }

  claim every piece in result { piece.range.is_proper() }
  claim stand_for(result, rules)

  var pieces = List<Band>()
  for at, rule in rules {
    invariant stand_for(pieces, rules[..at])

    pieces.append(pieces_of(rule.range, rule.display))
  }

  pieces
}

// Whether the pieces have just the rules' numbers, and ask for all that the rules do.
spec fn stand_for(pieces: [Band], rules: [Rule]) -> Bool {
  (every value: F64 {
    if has_band(pieces, value) { covers(rules, value) }
  })
    and every rule in rules {
      every value: F64 {
        if rule.range.has(value) {
          any piece in pieces {
            piece.range.has(value) and piece.style == rule.display.at(value)
          }
        }
      }
    }
}

// Whether the pieces follow one another from the range's start to its end, and each has the style
// that's asked for all of its numbers.
spec fn divide(pieces: [Band], range: Range, display: Display) -> Bool {
  range.to == (if pieces.last() is some(last) { last.range.to } else { range.from })
    and (every at, piece in pieces {
      piece.range.is_proper()
        and piece.range.is_within(range)
        and piece.range.from == if at == 0 { range.from } else { pieces[at - 1].range.to }
    })
    and (every value: F64 {
      if range.has(value) { has_band(pieces, value) }
    })
    and every piece in pieces {
      every value: F64 {
        if piece.range.has(value) { piece.style == display.at(value) }
      }
    }
}

// Returns each piece of the range that takes one step, from its lowest numbers up.
pub fn pieces_of(range: Range, display: Display) -> List<Band> {
  proved require range.is_proper() and display.has_good_steps()

  claim divide(result, range, display)

  var pieces = List<Band>(), from = range.from
  for position in -display.steps.size..display.steps.size + 1 {
    invariant range.from.is_at_most(from) and from.is_at_most(range.to)
    invariant divide(pieces, Range { ..range, to: from }, display)
    invariant position == -display.steps.size
      or range.to.is_at_most(from)
      or end_at(display, position - 1).is_at_most(from)

    rest = Range { from, to: range.to }
    piece = rest.intersection(Range { from, to: end_at(display, position) })
    if piece.is_empty() { continue }
    prove every value: F64 {
      if piece.has(value) { display.at(value) == display.written_out(position.abs()) }
    } by {
      if piece.has(value) { position_is_level(display, position, value) }
    }

    pieces.push(Band { range: piece, style: display.written_out(position.abs()) })
    from = piece.to
  }

  pieces
}

// A number takes the step of the position that it lies in.
proof fn position_is_level(display: Display, position: Int, value: F64) {
  require display.has_good_steps(), value.is_finite()
  require -display.steps.size <= position <= display.steps.size
  require end_at(display, position).is_above(value)
  require position == -display.steps.size or end_at(display, position - 1).is_below(value)

  claim display.level_for(value) == position.abs()
}

// Where the numbers at a position end. Gains that have reached n steps are at n, and losses at -n.
fn end_at(display: Display, position: Int) -> Cut {
  if position < 0 { return Cut.before(-display.largest_before(-position - 1)) }
  if position == display.steps.size { return Range.everything().to }
  Cut.after(display.largest_before(position))
}
