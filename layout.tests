import ./style { Style }

test "a routing is passed over if a negative number could reach a minus that's in doubt" {
  bands = [Band { range: Range.everything(), style: Style {} }]
  zones = zones_for(bands)
  (choices, needs) = (choices_for(zones, bands, []), [zones_where(zones, _ => true)])
  zero = Condition { comparison: :exactly, bound: 0 }
  expect not drafts(Routing { conditions: [zero] }, zones, choices, needs).is_empty()

  doubtful = Condition { comparison: each(:above, :at_most), bound: 0 }
  expect drafts(Routing { conditions: [doubtful] }, zones, choices, needs).is_empty()
}
