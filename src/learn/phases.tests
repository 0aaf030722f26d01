import random
import ../helpers { findings_of }
import ../workloads { batch, brief }

fn starts(text: Str) -> List<Int> { find_starts(findings_of(text)) }

test "a change of size starts a phase, at the nearest edge of a window" {
  expect starts(brief(1000, 16) + brief(500, 300) + brief(1500, 16)) == [0, 992, 1504]
}

test "a change of lifetime starts a phase" {
  expect starts(brief(1024, 16) + batch([16; 100]).repeat(10)) == [0, 1024]
}

test "noise isn't a phase" {
  var rng = random.new(each(0..5))
  expect starts(List.filled_by(each(300, 3000), _ => batch([rng.below(2000)])).join("")) == [0]
}

test "a trace that keeps changing gets only the most phases allowed" {
  found = starts((brief(128, 16) + brief(128, 300)).repeat(15))
  expect max_phases - 1 <= found.size <= max_phases
}

test "one block is one phase" { expect starts("a 1 1") == [0] }
