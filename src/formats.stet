// The formats in which settings can be told apart.
import ./ini
import ./json_config
import ./outline { Block, Lists }
import ./plain_lines
import ./yaml

// In the order that they're tried.
pub table Format | title: Str | separator: Separator {
  json           | "JSON"     | :comma
  yaml           | "YAML"     | :line_break
  ini            | "INI"      | :line_break
  lines          | "lines"    | :line_break
}

// What has to come between two entries.
pub type Separator = line_break | comma

// Returns the outlines of both files, or none unless both are in this format.
pub fn Format.read(self, working: [u8], broken: [u8], lists: Lists) -> (Block, Block)? {
  if self is :lines { return plain_lines.read_both(working, broken) }
  (try @read_one(working, lists), try @read_one(broken, lists))
}

pub fn Format.read_one(self, source: [u8], lists: Lists) -> Block? {
  match self {
    :json => json_config.read(source, lists)
    :yaml => yaml.read(source, lists)
    :ini => ini.read(source)
    :lines => plain_lines.read(source)
  }
}
