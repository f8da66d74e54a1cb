// Words that the screen and the report share. What comes from a configuration is made safe to
// print.
import printf
import ./differences { Difference }

pub fn name_of(difference: Difference) -> Text { printf.replace_control_chars(difference.name) }

pub fn change_of(difference: Difference) -> Text {
  match difference.change {
    :changed(working, broken) => "{value_of(working)} → {value_of(broken)}"
    :added(value) => "added: {value_of(value)}"
    :removed(value) => "removed: {value_of(value)}"
    :layout => "comments, spacing or order"
  }
}

// How much of the start that two values share is shown, in characters.
const shared_start_shown = 12

// For a row that may be cut off. It leaves out most of the start that two long values share.
pub fn short_change_of(difference: Difference) -> Text {
  :changed(working, broken) = difference.change else return change_of(difference)
  (before, after) = (working.char_list(), broken.char_list())
  var shared = 0
  while shared < before.size and after.get(shared) == before[shared] { shared += 1 }
  if shared <= 2 * shared_start_shown { return change_of(difference) }

  cut = before[..shared - shared_start_shown].sum(char => char.utf8_size())
  "{value_of("…" + working[cut..])} → {value_of("…" + broken[cut..])}"
}

// Brackets show where a value begins and ends, if that couldn't be seen otherwise.
fn value_of(value: Str) -> Text {
  shown = printf.replace_control_chars(value.replace("\n", "⏎").replace("\t", "⇥"))
  if shown.is_empty() or shown.ends_with(" ") { "‹{shown}›" } else { shown }
}

// Names no more than `limit` of the aliases, and counts the rest.
pub fn lost_alias_warning(aliases: [Text], limit: Size) -> Text {
  names = aliases.first_items(limit).map(name => "*{printf.replace_control_chars(name)}")
  more = if aliases.size > limit { " and {(aliases.size - limit).with_commas()} more" } else { "" }
  "This file has no anchor above {names.join(", ")}{more}, so it may not load."
}

pub fn change_count(count: Int) -> Text { count.with_noun("change", "changes") }

test "values are shown on one line, with nothing that a terminal would obey" {
  expect change_of(Difference { name: "a", change: :changed("", "1 ") }) == "‹› → ‹1 ›"
  expect change_of(Difference { name: "a", change: :added("x\n\x1b[2J") }) == "added: x⏎\u{fffd}[2J"
}

test "lost aliases are named as far as there's room" {
  expect lost_alias_warning(["a", "b"], 2).contains("above *a, *b, so")
  expect lost_alias_warning(["a\x1b", "b", "c"], 1).contains("above *a\u{fffd} and 2 more, so")
}

test "two long values are shown from near where they differ" {
  start = "postgres://réplica.internal.example:"
  expect short_change_of(Difference { name: "a", change: :changed("{start}5432", "{start}6432") })
    == "…nal.example:5432 → …nal.example:6432"
}
