import ./helpers { sketch }

fn sketch_of(source: Str) -> Text? { sketch(try read(source)) }

test "settings, sections and comments" {
  source = "# top\nexport A=1\n\n; db\n[db]\nhost = x:1\r\nmax users: 5\nskip-dns\n[[pool]]\n# end"
  expect sketch_of(source) == `{A=1} db{host=x:1 max users=5 skip-dns=} pool{}`
  expect sketch_of("") == `{}`
}

test "space after a value is part of it" { expect sketch_of("a = 1 \n") == `{a=1 }` }

test "a value can take several lines" {
  expect sketch_of("a = [\n[1], # ]\n\n\"]\"\n]\nb=2") == "\{a=[\n[1], # ]\n\n\"]\"\n] b=2}"
  expect sketch_of("a = '''\n[x]\nit's\n'''\nb=2") == "\{a='''\n[x]\nit's\n''' b=2}"
  expect sketch_of("KEY=\"one\\\"\ntwo=\"\nb=2") == "\{KEY=\"one\\\"\ntwo=\" b=2}"
  expect sketch_of("a = x \\\ny\nb =\n  z\nc=3") == "\{a=x \\\ny b=\n  z c=3}"
}

test "settings that are indented alike are separate" {
  expect sketch_of("[user]\n\tname = it's me\n\tmail = m\n") == `{} user{name=it's me mail=m}`
}

test "other kinds of file are refused" {
  expect sketch_of(each("Port 22\n", "server \{\n}\n", "a = [1,\n", "[open\n", "=1\n", `{"a": 1}`))
    is none
}
