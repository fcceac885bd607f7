fn when(comparison: Comparison, bound: F64) -> Condition { Condition { comparison, bound } }

fn minuses(conditions: List<Condition>) -> List<OwnMinus> {
  routing = Routing { conditions }
  List.filled_by(routing.section_count(), index => routing.own_minus(index))
}

fn only_text(prefix: Str) -> Style { Style { look: Look { digits: none, prefix } } }

// Returns a code whose sections show "a", "b" and "c".
fn lettered(conditions: List<Condition>) -> Code {
  letters = ["a", "b", "c"].map(letter => Section { look: only_text(letter).look })
  Code { routing: Routing { conditions }, sections: letters[..conditions.size + 1] }
}

test "the first condition that holds wins" {
  routing = Routing { conditions: [when(:at_least, 100), when(:above, 10)] }
  expect [100.0, 99.0, 10.0].map(value => routing.index_for(value)) == [0, 1, 2]
  expect routing.index_for_all(Range.above(10).and_below(100)) == 1
  expect routing.index_for_all(Range.above(10).and_at_most(100)) is none
}

test "what becomes of the minus" {
  expect minuses([]) == [:added]
  expect minuses([not_negative])[1] == :dropped
  expect minuses([positive, negative])[1] == :dropped
  expect minuses([when(:at_least, 1000), when(:at_most, -1000)]) == [:added, :dropped, :added]
  expect minuses([when(:below, 1000)])[0] == :added
  expect minuses([when(:exactly, 0)])[1] == :added
  expect minuses([when(:below, -10)]) == [:dropped, :uncertain]
  expect minuses([when(:above, -10)]) == [:added, :uncertain]
  expect minuses([when(:at_most, 0)])[0] == :uncertain
}

test "conditions are only written where they aren't implied" {
  expect lettered([not_negative]).text() == `"a";"b"`
  expect lettered([positive, negative]).text() == `"a";"b";"c"`
  expect lettered([when(:exactly, -0.0)]).text() == `[=0]"a";"b"`
  expect lettered([when(:below, -1e-7), when(:at_most, 1e21)]).text()
    == `[<-0.0000001]"a";[<=1000000000000000000000]"b";"c"`
}

test "a code for one style" {
  losses = Style { look: Look { prefix: "$" }, sign: :parentheses }
  expect Code.showing(losses, Range.at_least(0)).text() == `"$"0`
  expect Code.showing(losses, Range.above(-1)).text() == `"$"0;("$"0)`
  expect Code.showing(losses, Range.below(0)).text() == `0;("$"0)`
  expect Code.showing(Style {}, Range.below(0)).text() == "0;-0"
  expect Code.showing(Style {}, Range.below(-1)).text() == "0"
}

test "a code doesn't serve a range whose boundary goes elsewhere" {
  code = lettered([when(:above, 10)])
  expect code.serves(only_text("a"), Range.above(10))
  expect not code.serves(only_text("a"), Range.at_least(10))
  expect not code.serves(only_text("b"), Range.above(10))
}

expect Code.showing(only_text("é😀"), Range.above(0)).length() == 5

test "a code is as long as its routing and its sections" (routing: Routing) {
  for conditions in [routing.conditions, [not_negative], [positive, negative]] {
    code = lettered(conditions)
    expect code.length() == code.routing.length() + `"a"`.size * code.sections.size
  }
}
