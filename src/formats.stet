// The formats in which settings can be told apart.
import ./ini
import ./json_config
import ./outline { Block }
import ./plain_lines
import ./yaml

// In the order that they're tried.
pub table Format | title: Str | separator: Separator {
  json           | "JSON"     | :comma
  yaml           | "YAML"     | :line_break
  ini            | "INI"      | :line_break
  lines          | "lines"    | :line_break
}

// What has to come between two entries.
pub type Separator = line_break | comma

// Returns the outlines of both files, or none unless both are in this format.
pub fn Format.read(self, working: [u8], broken: [u8]) -> (Block, Block)? {
  match self {
    :json => (try json_config.read(working), try json_config.read(broken))
    :yaml => (try yaml.read(working), try yaml.read(broken))
    :ini => (try ini.read(working), try ini.read(broken))
    :lines => plain_lines.read_both(working, broken)
  }
}
