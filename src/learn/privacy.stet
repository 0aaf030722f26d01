// The proof that a model has nothing of its trace's addresses or labels. Nothing calls this code.
part of learner

// Two traces that differ only in their addresses, labels and comments give the same model, byte for
// byte, or are refused at the same line for the same reason. That holds with measures or without.
pub fn hides_addresses_and_labels(
  first: [List<u8>],
  second: [List<u8>],
  takes_measures: Bool,
) -> Bool fails nothing {
  proved require first.size == second.size
  proved require every at in 0..first.size {
    trace.meaning(first[..at], first[at]) == trace.meaning(second[..at], second[at])
  }

  claim result

  var one = Learner(takes_measures), other = Learner(takes_measures)
  for at in 0..first.size {
    invariant one.reader.has_read(first[..at]) and other.reader.has_read(second[..at])
    invariant one.is_like(other)

    prove one.reader.meaning(first[at]) == trace.meaning(first[..at], first[at])
    prove other.reader.meaning(second[at]) == trace.meaning(second[..at], second[at])
    (problem, other_problem) = read_both(edit one, edit other, first[at], second[at])
    if problem is not none or other_problem is not none { return problem == other_problem }
    prove first[..at] + [first[at]] == first[..at + 1]
    prove second[..at] + [second[at]] == second[..at + 1]
  }

  prove one.reader.live_blocks() == other.reader.live_blocks()
  one.finish() == other.finish()
}

spec fn Learner.is_like(self, other: Learner) -> Bool {
  @reader.is_like(other.reader) and identical(@pass, other.pass) and identical(@heaps, other.heaps)
}

fn read_both(
  edit one: Learner,
  edit other: Learner,
  line: [u8],
  other_line: [u8],
) -> (trace.Problem?, trace.Problem?) {
  proved require one.is_like(other) and one.reader.meaning(line) == other.reader.meaning(other_line)
  claim result.0 == result.1
  claim if result.0 is none { one.is_like(other) }
  claim if result.0 is none {
    one.reader.follows((old one).reader, line)
      and other.reader.follows((old other).reader, other_line)
  }

  proof one.reader.finds_alike(other.reader, line, other_line)
  (one.refusal_of(line), other.refusal_of(other_line))
}

fn Learner.refusal_of(edit self, line: [u8]) -> trace.Problem? {
  @read_line(line) catch problem { return problem }
  none
}
