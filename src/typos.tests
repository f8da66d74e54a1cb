// Files with a typo that makes a value go on over the lines below it.
import ./comparison
import ./formats { Format }
import ./template { Side }

type Fate = same | changed | only(Side)

// A part of a file has a heading and some members. N and U stand for names of their own, and V
// for a value.
table Shape   | format: Format | heading: Str                   | member: Str {
  env         | :ini           | ""                             | "N=V"
  quoted_env  | :ini           | ""                             | "export N=\"V\""
  section     | :ini           | "[N]"                          | "N = \"V\""
  properties  | :ini           | "[N]"                          | "N: 'V'"
  tables      | :ini           | "[[t]]\nN_id = \"1\"\n[t.sub]" | "N = \"V\""
  settings    | :yaml          | ""                             | "N: \"V\""
  texts       | :yaml          | ""                             | "N: |\n  V"
  mapping     | :yaml          | "N:\n  U: 1"                   | "  N: V"
  nested      | :yaml          | "N:\n  U:\n    id: 1"          | "    N: V"
  named_items | :yaml          | "N:"                           | "  - name: \"N\"\n    value: V"
  assignments | :yaml          | "N:"                           | "- \"N=V\""
  words       | :yaml          | "N:\n- first"                  | "- N"
}

data Part { shape: Shape, members: List<Fate> } where members.size <= 4
type Parts = List<Part> where it.size <= 6

type Typo = missing_quote | space | indent | backslash

fn Typo.made_in(self, line: Str) -> Text {
  match self {
    :missing_quote => line.trim_suffix("\"").trim_suffix("'")
    :space => " {line}"
    :indent => "  {line}"
    :backslash => "{line}\\"
  }
}

fn lines_of(parts: [Part], side: Side) -> List<Text> {
  var text = ""
  for at, part in parts {
    text.add("{part.shape.heading.replace("N", "k{at}h").replace("U", "u{at}")}\n")
    for number, fate in part.members {
      if fate is :only(owner) and owner != side { continue }
      value = if fate is :changed and side is :broken { "2" } else { "1" }
      text.add("{part.shape.member.replace("N", "k{at}m{number}").replace("V", value)}\n")
    }
  }

  text.lines().filter_map(line => if line.is_empty() { none } else { "{line}" })
}

fn shared_names(parts: [Part]) -> List<Text> {
  var names = List<Text>()
  for at, part in parts {
    if not part.shape.heading.is_empty() { names.push("k{at}h") }
    for number, fate in part.members {
      if fate is not :only(_) { names.push("k{at}m{number}") }
    }
  }

  names
}

test "whatever the typo, what both files have is once in every trial and fix" (
  drawn: Parts,
  side: Side,
) {
  (format, typo) = (each(Format.ini, Format.yaml), each(Typo.all))

  // YAML gives a final backslash no meaning.
  if format is :yaml and typo is :backslash { return }
  parts = drawn.filter(part => part.shape.format == format)
  for at, line in lines_of(parts, side) {
    var files = Side.all.map(own => lines_of(parts, own))
    files[Int(side)][at] = typo.made_in(line)
    compared = comparison.compare(format, files[0].join("\n") + "\n", files[1].join("\n") + "\n")
      else continue
    count = compared.differences.size
    for blamed in 0..count {
      for is_fix in [false, true] {
        file = compared.file_with(List.filled_by(count, other => (other == blamed) != is_fix))
          .utf8_lossy()
        expect shared_names(parts).filter(name => file.count(name) != 1) == []
      }
    }
  }
}
