import ./display { Display }

test "a routing is passed over if a negative number could reach a minus that's in doubt" {
  parts = [Range.exactly(0), Range.above(0)].map(range => Rule { range, display: Display {} })
  zero = Condition { comparison: :exactly, bound: 0 }
  expect filled(Routing { conditions: [zero] }, parts, []) is not none

  doubtful = Condition { comparison: each(:above, :at_most), bound: 0 }
  expect filled(Routing { conditions: [doubtful] }, parts, []) is none
}
