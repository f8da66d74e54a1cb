import ./helpers { sketch }

fn sketch_of(source: Str) -> Text? { sketch(try read(source, Edition.latest())) }

test "settings, sections and comments" {
  source = "# top\nexport A=1\n\n; db\n[db]\nhost = x:1\r\nmax users: 5\nskip-dns\n[[pool]]\n# end"
  expect sketch_of(source) == `{A=1} db{host=x:1 max users=5 skip-dns=} pool{}`
  expect sketch_of("") == `{}`
}

test "space after a value is part of it" { expect sketch_of("a = 1 \n") == `{a=1 }` }

test "a value can take several lines" {
  expect sketch_of("a = [\n[1], # ]\n\n\"]\"\n]\nb=2") == "\{a=[\n[1], # ]\n\n\"]\"\n] b=2}"
  expect sketch_of("a = '''\n[x]\nit's\n'''\nb=2") == "\{a='''\n[x]\nit's\n''' b=2}"
  expect sketch_of("KEY=\"one\\\"\ntwo=\"\nb=2") == "\{KEY=\"one\\\"\ntwo=\" b=2}"
  expect sketch_of("a = x \\\ny\nb =\n  z\nc=3") == "\{a=x \\\ny b=\n  z c=3}"
}

test "settings that are indented alike are separate" {
  expect sketch_of("[user]\n\tname = it's me\n\tmail = m\n") == `{} user{name=it's me mail=m}`
}

test "a gap ends a value that fits on its line, whatever the indentation after it" {
  expect sketch_of("a = 1\n\n  b = 1\n  # c\n  c = 1\n") == `{a=1 b=1 c=1}`
  expect sketch_of("a = 1\n  # c\n\n  b = 1\n") == "\{a=1\n  # c b=1}"
}

test "other kinds of file are refused" {
  expect sketch_of(each("Port 22\n", "server \{\n}\n", "a = [1,\n", "[open\n", "=1\n", `{"a": 1}`))
    is none
}

test "a colon ends a name only before a space, a tab or `=`, or if there's no `=`" {
  (line, name) = each(
    ("url: http://h/?a=1", "url"),
    ("a:b:=1", "a:b"),
    ("a:b: 1", "a"),
    (`"a=b:c": 1`, `"a=b:c"`),
    ("url:http://h/?a=1", "url:http://h/?a"),
    ("cn=a: 1", "cn"),
    ("link:<a href=x>", "link:<a href"),
    (`"a = 1`, `"a`),
  )
  expect name_in(line) == name
}

table NamePart   | text: Str {
  word           | "a"
  path           | "//h:1/:_b"
  apostrophe     | "it's"
  quoted_colon   | `"a: b"`
  quoted_equals  | "'a=b'"
  escaped_quote  | `"a\"=b"`
  backslash      | `'a\'`
  quoted_bracket | `"a]#"`
}

table Value | text: Str {
  empty     | ""
  url       | "http://h/?a=1"
  pair      | "a: b"
  quoted    | `"a=b: 'c'"`
}

test "a name is read whole, whatever is in it and whatever follows it" (
  first: NamePart,
  rest: List<(Bool, NamePart)>,
  value: Value,
) {
  name = first.text
    + rest.map(((is_dotted, part)) => "{if is_dotted { "." } else { ":" }}{part.text}").join("")
  expect sketch_of("{name}{each("=", " = ")}{value.text}") == "\{{name}={value.text}}"
  expect sketch_of("{name}{each(": ", " :\t")}b={value.text}") == "\{{name}=b={value.text}}"
  expect sketch_of("[{name}] # it's [c]") == "\{} {name}\{}"
}

table YamlValue    | text: Str {
  plain            | " 1"
  empty            | ""
  folded           | " x\n\n  y"
  mapping          | "\n  a: 1\n  b: 1"
  spaced_mapping   | "\n\n  a: 1\n\n  b: 1"
  noted_mapping    | "\n  a: 1\n# c\n  b: 1"
  list             | "\n  - a: 1\n\n  - b: 1"
  list_at_margin   | "\n- a: 1\n- b: 1"
  list_in_brackets | "\n  [a, b]"
  block_of_text    | " |\n\n  a=1\n  [b]"
}

fn yaml_of(values: [YamlValue]) -> Text {
  List.filled_by(values.size, at => "k{at}:{values[at].text}\n").join("")
}

// YAML gets here if the other file isn't YAML, or if the YAML reader can't manage it.
test "YAML is either refused, or cut just where its top-level keys are" (
  first: List<YamlValue>,
  second: List<YamlValue>,
) {
  if read(yaml_of(first), Edition.latest()) is some(block) {
    [unnamed] = block.entries else panic("it has no headers")
    expect unnamed.block?.entries.map(entry => entry.name)
      == List.filled_by(first.size, at => "k{at}")
  }

  expect read("{yaml_of(first)}---\n{yaml_of(second)}", Edition.latest()) is none
}
