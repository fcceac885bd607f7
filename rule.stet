// A caller's rules, and what they ask for.

import ./display { Display }
import ./range { Range }
import ./style { Style }

// Asks for the numbers in a range to be shown in one way.
pub data Rule { range: Range, display: Display }

pub spec fn covers(rules: [Rule], value: F64) -> Bool {
  any rule in rules { rule.range.has(value) }
}

// Whether the caller asked for this number to be shown in this style.
pub spec fn asks_for(rules: [Rule], otherwise: Display?, value: F64, style: Style) -> Bool {
  if covers(rules, value) {
    any rule in rules { rule.range.has(value) and rule.display.at(value) == style }
  } else {
    value.is_finite() and otherwise is some(display) and display.at(value) == style
  }
}

pub spec fn all_have_good_steps(rules: [Rule], otherwise: Display?) -> Bool {
  (every rule in rules { rule.display.has_good_steps() })
    and if otherwise is some(display) { display.has_good_steps() }
}

// Returns each of the caller's displays that has steps.
pub fn displays_with_steps(rules: [Rule], otherwise: Display?) -> List<Display> {
  claim every rule in rules { rule.display.steps.is_empty() or result.has(rule.display) }
  claim if otherwise is some(display) { display.steps.is_empty() or result.has(display) }

  var stepped = List<Display>()
  for rule in rules {
    if not rule.display.steps.is_empty() { stepped.push(rule.display) }
  }

  if otherwise is some(display) and not display.steps.is_empty() { stepped.push(display) }
  stepped
}
