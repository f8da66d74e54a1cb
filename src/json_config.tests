import ./helpers { sketch }

fn sketch_of(source: Str) -> Text? { sketch(try read(source)) }

test "objects are sections, and a list is one setting" {
  expect sketch_of(` { "a" : 1 , "db": {"x\u0041": "} \" ,", "e": {}}, "l": [1, {"k": 2}] } `)
    == `a=1 db{xA="} \" ," e{}} l=[1,{"k":2}]`
}

test "anything but a valid object is refused" {
  expect sketch_of(each("", "[1]", "7", `{"a":1,}`, `{"a":1} x`, "a=1", "\u{feff}\{}")) is none
  expect sketch_of(`{"a":`.repeat(100_000) + "1" + "}".repeat(100_000)) is none
}
