import ./helpers { sketch }

fn sketch_of(source: Str, edition: Edition = :first) -> Text? { sketch(try read(source, edition)) }

test "objects are sections, and in an old hunt a list is one setting" {
  expect sketch_of(` { "a" : 1 , "db": {"x\u0041": "} \" ,", "e": {}}, "l": [1, {"k": 2}] } `)
    == `a=1 db{xA="} \" ," e{}} l=[1,{"k":2}]`
}

test "anything but a valid object is refused" {
  expect sketch_of(each("", "[1]", "7", `{"a":1,}`, `{"a":1} x`, "a=1", "\u{feff}\{}")) is none
  expect sketch_of(`{"a":`.repeat(100_000) + "1" + "}".repeat(100_000)) is none
}

test "lists are sections at any depth, even as the whole file" {
  expect sketch_of(` [1 , "]",[ ], {"l": [[2]]}] `, Edition.latest()) == `=1 ="]" {} {l{{=2}}}`
  expect sketch_of(each("7", "[1,]", "[s]", "[1] [2]"), Edition.latest()) is none
  expect sketch_of("[".repeat(100_000) + "]".repeat(100_000), Edition.latest()) is none
}
