import ./helpers { small }

test "a model is written as it was read" {
  expect encode(decode(small)) == small
  expect decode(small).allocations() == 16
}

test "a model that makes no sense is refused" {
  expect decode(`{"phases":[]}`) fails json.Error { .. }
  for (good, bad) in [
    (`"family":0`, `"family":1`),
    (`"family":0`, `"famliy":0`),
    ("[100,150,200,3]", "[100,250,200,3]"),
    ("[100,150,200,3]", "[100,150,200,0]"),
    ("[100,150,200,3]", "[-1,150,200,3]"),
    ("[100,150,200,3]", ""),
    (`"runs":8`, `"runs":8,"job_sizes":[[0,4,8,2]]`),
    ("[1,2,3,3]", "[1,2,3,281474976710656]"),
  ] {
    expect decode(small.replace(good, bad)) fails json.Error { .. }
  }
}

test "a routine that could free or keep a missing block, or go on freeing, is refused" {
  text = `{"phases":[],"routines":[{"first_state":0,"peak_bytes":5000,"last_bytes":0,"steps":[`
    + `{"from":0,"to":1,"nominal_size":5000,"times":[0,0,0,1],"waits":[0,0,0,1],`
    + `"change":{"allocate":[[5000,5000,5000,1]]}},`
    + `{"from":1,"to":0,"nominal_size":5000,"times":[1,1,1,1],"waits":[1,1,1,1],`
    + `"change":{"free":{"among":1,"positions":[0,0,0,1]}}}]}]}`
  expect decode(text).allocations() == 1
  survivor = `{"birth":0,"size":5000}`
  (good, bad) = each(
    (`"to":0`, `"to":1`),
    (`"positions":[0,0,0,1]`, `"positions":[0,0,1,1]`),
    (`"to":0`, `"to":0,"survivors":[` + survivor + "]"),
    (`"to":1`, `"to":1,"survivors":[` + survivor + "," + survivor + "]"),
  )
  expect decode(text.replace(good, bad)) fails json.Error { .. }
}
