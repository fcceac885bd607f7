import ./style { Style }

test "a routing is passed over if a negative number could reach a minus that's in doubt" {
  parts = parts_by_sign(Range.everything()).map(range => Band { range, style: Style {} })
  (zones, choices) = (zones_for(parts), choices_for(parts, parts, []))
  zero = Condition { comparison: :exactly, bound: 0 }
  expect not drafts(Routing { conditions: [zero] }, zones, choices).is_empty()

  doubtful = Condition { comparison: each(:above, :at_most), bound: 0 }
  expect drafts(Routing { conditions: [doubtful] }, zones, choices).is_empty()
}
