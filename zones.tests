fn plain(range: Range) -> Band { Band { range, style: Style {} } }

test "zones follow the order of their bands, and those beyond come last" {
  bands = [Range.at_least(-1).and_below(1), Range.exactly(1), Range.above(-2).and_below(-1)]
  zones = zones_for(bands.map(plain))
  expect zones.map(zone => "{zone.range}").join(" ")
    == "[-1, 0) [0, 0] (0, 1) [1, 1] (-2, -1) (-Infinity, -2] (1, Infinity)"

  losses = zones_where(zones, zone => zone.range.has_negatives())
  expect losses.first() == zones_where(zones, zone => zone.range.has(-1))
  expect no_zones.first().is_empty()
}

test "a set has room for all the zones that the search can have" {
  bands = List.filled_by(searched_bands, n => {
    plain(Range.at_least(F64(n) - 0.5).and_below(F64(n) + 0.5))
  })

  expect zones_where(zones_for(bands), _ => true).bits.count_ones() == searched_bands + 4
}
