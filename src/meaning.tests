test "text is the same however it's written" {
  source = each("a b", " 'a b' # c", `"\u0061 b"`, "# c\n  a\r\n  b\n", "'a\n  b'", ">-\n  a\n  b")
  expect read(source) == :text("a b")
  expect read(each("|\n  a\n   #b\n", "| # c\n    a\n     #b\n", `"a\n #b\n"`)) == :text("a\n #b\n")
  expect read(each("it's#1, [a]:b", "'it''s#1, [a]:b'")) == :text("it's#1, [a]:b")
}

test "a block of text ends in the line breaks that its header keeps" {
  (source, text) = each(
    ("|\n  a", "a"),
    ("|\n  a\n\n # c", "a\n"),
    (">+\n  a\n\n", "a\n\n"),
    ("|-\n  a\n   \n", "a\n "),
  )
  expect read(source) == :text(text)
}

test "brackets are read whatever their spacing and their order of settings" {
  expect read(`{a: 1, b: [x, y]}`) == read("\{ \"b\":[x,'y',], # c\n a: 1 }")
  expect read(`{a: 1, b: [x, y]}`) != read(each(`{a: 1, b: [y, x]}`, `{a: "1", b: [x, y]}`))
  expect read(`&v {a: !!str 1}`)?.field("a")?.word() == "1"
}

test "null, a truth value, an alias and a list aren't words" {
  value = read(each("", "~", "null", "True", "*v", "[a]")) else panic("it's a value")
  expect value.word() is none
}

test "what isn't one value is refused" {
  expect read(each("a: 1", "a:", `"a": 1`, "&v a: 1", "'a", `"a\`, "[a", "[a}", "[a] b")) is none
  expect read(each("[", "&v ").repeat(100_000)) is none
}

test "any bytes can be read" (choices: List<u8>) {
  alphabet = "&*!>|'\"\\#:-,[]\{} \t\r\n1é".bytes
  source = choices.map(choice => alphabet[choice % alphabet.size])
  expect read(concat(["# c\n ", source])) == read(source)
}
