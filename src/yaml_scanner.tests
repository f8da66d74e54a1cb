test "an anchor or an alias is found wherever a key or a value begins" {
  source = each(
    "a: &v 1\nb: *v\n",
    "a: !!str &v x # c\r\nb:\r\n  *v\r\n",
    "a: !<tag:yaml.org,2002:str> &v x\nb:\t*v",
    "&v a: 1\n*v: 2\n",
    "a:\n- &v k: |\n    text\n  j: *v\n",
    "a: [it's, &v b, # c\n  \{\"k\":*v}]\n",
    "a: &v 'x\\'\nb:\n- ? *v\n",
  )
  expect marks_in(source) == [:anchor("v"), :alias("v")]
}

test "a star or an ampersand in text or in a comment is neither" {
  source = each(
    "a: x*v &v, [*v] - *v\n",
    "a: x\n  *v\n\n  - &v\n",
    "a: 'it''s\n  k: *v'\n",
    "a: \"\\\" *v\"\n",
    "a: >- # *v\n  k: &v\n  # c\n  *v\n",
    "# *v\na: 1 # k: &v\n",
    "a: [x *v, y\n  &v]\n",
    "a: * * *\n",
  )
  expect marks_in(source) == []
}
