// The formats in which settings can be told apart.
import ./edition { Edition }
import ./ini
import ./json_config
import ./outline { Block }
import ./plain_lines
import ./yaml
import ./yaml_documents

// In the order that they're tried.
pub table Format | title: Str | separator: Separator {
  json           | "JSON"     | :comma
  yaml           | "YAML"     | :line_break
  ini            | "INI"      | :line_break
  lines          | "lines"    | :line_break
}

// What has to come between two entries.
pub type Separator = line_break | comma

// Returns the outlines of both files, or none unless both are in this format.
pub fn Format.read(self, working: [u8], broken: [u8], edition: Edition) -> (Block, Block)? {
  if self is :lines { return plain_lines.read_both(working, broken) }
  if self is :yaml and edition.compares_items {
    return yaml_documents.read_both(working, broken, edition)
  }

  (try @read_one(working, edition), try @read_one(broken, edition))
}

// A trial of files that have several documents is read as documents too, however few it has.
pub fn Format.read_one(
  self,
  source: [u8],
  edition: Edition,
  has_documents: Bool = false,
) -> Block? {
  match self {
    :json => json_config.read(source, edition)
    :yaml if not edition.compares_items => yaml.read_with_whole_lists(source, edition)
    :yaml if has_documents => yaml_documents.read_all(source, edition)
    :yaml => yaml_documents.read_single(source, edition)
    :ini => ini.read(source, edition)
    :lines => plain_lines.read(source)
  }
}

// Returns the name of the setting or the section that this line would begin.
pub fn Format.name_in(self, line: [u8]) -> Text? {
  match self {
    :yaml => yaml.name_in(line)
    :ini => ini.name_in(line)
    :json | :lines => none
  }
}

// Returns true if the reader would take this line for the header of an INI section.
pub fn Format.is_header(self, line: [u8]) -> Bool { self is :ini and ini.is_header(line) }
