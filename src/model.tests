const small: Str = embed "../test/data/small.model"

test "a model is written as it was read" {
  expect encode(decode(small)) == small
  expect decode(small).allocations() == 16
}

test "a model that makes no sense is refused" {
  expect decode(`{"phases":[]}`) fails json.Error { .. }
  for (good, bad) in [
    (`"family":0`, `"family":1`),
    (`"family":0`, `"famliy":0`),
    ("[100,150,200,3]", "[100,250,200,3]"),
    ("[100,150,200,3]", "[100,150,200,0]"),
    ("[100,150,200,3]", "[-1,150,200,3]"),
    ("[100,150,200,3]", ""),
    ("[1,2,3,3]", "[1,2,3,281474976710656]"),
  ] {
    expect decode(small.replace(good, bad)) fails json.Error { .. }
  }
}
