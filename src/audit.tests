// Reads a trace for the tests, in the plainest way, and with none of the program's code.

pub data Life { size: Int, birth: Int, death: Int? = none }

// Fails the test unless each free matches one earlier allocation that's still live.
pub fn lives(trace: Str) -> List<Life> {
  var found = List<Life>(), live = Map<Text, Int>()
  for line in trace.lines() {
    match line.words().list() {
      ["a", id, size, ..] => {
        expect live.put(id, found.size) is none
        found.push(Life { size: size.to_int() else panic("a size is a number"), birth: found.size })
      }
      ["f", id] => {
        birth = live.swap_remove(id) else panic("a free matches a live block")
        found[birth].death = found.size
      }
      else => panic("a line is an allocation or a free")
    }
  }

  found
}
