// The differences between the two configurations, and the file that any set of them makes.
import codec
import sha256
import ./anchor_ties
import ./anchors
import ./differences { Difference }
import ./edition { Edition }
import ./encoding { Encoding, without_mark }
import ./formats { Format }
import ./meaning
import ./merging
import ./stretches
import ./template { Choice, Node }

pub type Comparison {
  pub readonly format: Format,
  pub readonly edition: Edition,
  pub readonly working_digest: Text,
  pub readonly broken_digest: Text,
  pub readonly differences: List<Difference>,
  // Every name, and other name, of the settings that are the same in both.
  pub readonly unchanged: List<Text>,
  root: Node,
  // Those of the working and the broken file.
  encodings: (Encoding, Encoding),
  may_have_aliases: Bool,
}

// Returns none unless both files are in this format.
pub fn compare(format: Format, working: [u8], broken: [u8], edition: Edition) -> Comparison? {
  claim if result is some(comparison) { comparison.spans(working, broken) }
  claim if result is some(comparison) {
    comparison.format == format and comparison.edition == edition
  }

  claim if result is some(comparison) {
    comparison.working_digest == digest(working) and comparison.broken_digest == digest(broken)
  }

  encodings = encoding.of_both(working, broken, edition)
  (working_rest, broken_rest) = (encodings.0.take_out(working), encodings.1.take_out(broken))
  (working_block, broken_block) = try format.read(working_rest, broken_rest, edition)
  var (root, found) = merging.merge_files(working_rest, working_block, broken_rest, broken_block)
  differences = stretches.join(edit root, format, found.differences)
  var comparison = Comparison {
    format,
    edition,
    working_digest: digest(working),
    broken_digest: digest(broken),
    differences,
    unchanged: found.unchanged,
    root,
    encodings,
    may_have_aliases: anchors.may_have_aliases(format, working_rest, broken_rest),
  }

  if comparison.file_with_all(true) != broken {
    comparison.differences.push(Difference { name: "(layout)", change: :layout })
  }

  if not comparison.spans(working, broken) {
    panic("the differences don't add up to the two files")
  }

  comparison
}

// Compares the files in the first format that both are in.
pub fn compare_in_any_format(working: [u8], broken: [u8], edition: Edition) -> Comparison {
  for format in Format.all {
    // A list such as [a, b] would pass for a header, and a trial with both files' wouldn't load.
    if format is :ini and is_one_list(working) and is_one_list(broken) { continue }
    if compare(format, working, broken, edition) is some(comparison) { return comparison }
  }

  panic("any file can be read as lines")
}

fn is_one_list(file: [u8]) -> Bool { meaning.read(without_mark(file)) is some(:list(_)) }

pub fn digest(file: [u8]) -> Text { codec.hex(sha256.sha256(file)) }

// Returns true if no changes give the working file, and all of them the broken one, byte for byte.
fn Comparison.spans(self, working: [u8], broken: [u8]) -> Bool {
  @file_with_all(false) == working and @file_with_all(true) == broken
}

fn Comparison.file_with_all(self, is_changed: Bool) -> List<u8> {
  @file_with(List.filled(@differences.size, is_changed))
}

// Returns the working configuration with these changes made to it.
pub fn Comparison.file_with(self, changes: [Bool]) -> List<u8> {
  require changes.size == @differences.size

  choice = @choice_of(changes)
  var out = List<u8>()
  @root.write(choice, edit out)
  @encoding_of(choice).put_back(out)
}

fn Comparison.encoding_of(self, choice: Choice) -> Encoding {
  if choice.layout is :broken { @encodings.1 } else { @encodings.0 }
}

pub fn Comparison.digest_with(self, changes: [Bool]) -> Text { digest(@file_with(changes)) }

// Says that these changes make a file with this digest.
pub spec fn Comparison.makes(self, changes: [Bool], wanted: [u8]) -> Bool {
  @digest_with(changes) returns _ and @digest_with(changes) == wanted
}

pub fn Comparison.is_garbled(self, changes: [Bool]) -> Bool {
  require changes.size == @differences.size

  not @reads_back(@file_with(changes), changes)
}

// Returns the sets of differences that a new hunt ties, so that YAML aliases keep their anchors.
pub fn Comparison.anchor_ties(self) -> List<List<Size>> {
  if @format is :yaml { anchor_ties.find(@root) } else { [] }
}

// Returns the YAML aliases that have no anchor above them in the file for these changes.
pub fn Comparison.lost_aliases(self, changes: [Bool]) -> List<Text> {
  require changes.size == @differences.size

  if @may_have_aliases { anchors.lost_aliases(without_mark(@file_with(changes))) } else { [] }
}

// Returns true if reading this file finds just the settings that these changes call for. It may
// not, since a setting's text can run into a neighbor that it has in neither configuration.
fn Comparison.reads_back(self, file: [u8], changes: [Bool]) -> Bool {
  require changes.size == @differences.size

  choice = @choice_of(changes)
  if not @root.is_section or @root.is_filled(choice) { return true }
  source = @encoding_of(choice).take_out(file)
  found = @format.read_one(source, @edition, has_documents: @root.kind is :documents)
  found is some(block) and @root.is_read_as(block, choice)
}

fn Comparison.choice_of(self, changes: [Bool]) -> Choice {
  changes_layout = @differences.last()?.change is some(:layout) and changes[changes.size - 1]
  Choice {
    changes,
    layout: if changes_layout { :broken } else { :working },
    separator: @format.separator,
  }
}
