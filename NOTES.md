# Notes

## Rules that must always hold
The rules about a file's text are for files in UTF-8. README.md lists the limits.

1. Settings that I declared inseparable always change together, until I separate them.
2. I'm never asked about a file whose bytes I've already answered for, unless I ask.
3. A result is minimal only if I saw its file fail, and saw the file work that each removal of one group makes. "Can't tell" never counts as a pass, or as a failure.
4. However the hunt is interrupted, no answer that it accepted is lost, or comes to stand for other bytes.
5. The trial file is my working configuration with exactly the changes on the screen, down to its line endings and each list's items, values and order. My answer is recorded against those changes. A block of YAML text may gain a line break, if I'm warned.
6. No item or document is lost, doubled or run into its neighbor. A setting, section or item that both files have is once in every trial and fix, even where one file has it inside the value above. The limits say when it isn't recognized as being in both.
7. My two configurations are never written to, and nothing that I had in the trial file is lost. An edit that I make to its kept copy can be.
8. Unless I'm warned, no trial has an alias without an anchor above it. And if both of my files load and are read as JSON or YAML, every trial loads, unless I'm warned. A well-formed trial whose aliases have anchors counts as loading.
9. The fixed file has none of the result's changes, and all of the others.
10. The fixed file is said to work only if that's my latest answer for those very bytes.

## Other rules
These are the ones that neither SPEC.md nor README.md gives.

### The hunt
- The hunt stops, and offers a repeat, if the broken configuration isn't seen to fail or the working one fails. It goes on if the working one is unclear.
- While it narrows, the hunt passes over a set whose changes all worked in a larger trial. It never does that for the final removals.
- An answer that stands for several sets of changes does so even if it's "can't tell", came from a repeat, or is the later of two in a saved hunt. Undoing or repeating it acts on them all. It has one trial number and counts as one answer, and a result cites the trial that was tested.
- An undo drops an open repeat. If the answer that it takes back wasn't the first for its file, that trial is open again as a repeat, unless it now splits a group.
- A hunt isn't resumed if either configuration has changed by a byte, if its file is damaged, or while another run has it open.
- The trial file has to be an ordinary file, or a symbolic link to one. A new trial file or fixed file is private if either configuration isn't readable by everyone.
- The exit code is 0 after `q`, a report or a fix, even one with a warning. It's 1 if the hunt can't start or the fix can't be written, 2 for a wrong command line, such as `--fix` with `--report`, and 130 after Ctrl-C.

### Groups
- Groups are saved with the hunt, and `--together` adds to them. `--report` and `--fix` ignore it.
- `--together` refuses a name that neither file has. A name with no numbers covers every repeat, so `server.host` is also `server#2.host`. A setting in a section that's one difference stands for that difference, and so does any part of a stretch.
- When groups change, every answer is kept, but a trial that splits a group counts only for a set of whole groups that makes the same file. It can be repeated only while a result rests on it, and then it comes up as that set.
- Each setting of a YAML mapping that only one file has adds or removes that mapping's anchor. An anchor that both files have on one setting ties nothing. Two anchors with one name in one document are taken as one. The groups that anchors make join declared ones, and a resumed hunt isn't tied afresh.

### The screen
- The screen says when a key is ignored. A space, or a key that was itself ignored, starts the wait of 0.7 seconds. Tab, the arrows, Esc, Enter, Backspace, a paste and keys with Ctrl or Alt don't. Time that the program spends busy, as on a slow disk, doesn't count toward it.
- In a result's "without" row, the names of a group are shortened as if they were one name.
- A trial with a warning is still written and can be answered, and the report has a result's warnings too. One warning is for settings that run together, as when one ends in a backslash and gains a neighbor. The other is for an alias with no anchor above it in its own document. The screen names up to 20 of those and counts the rest, and the report names them all.

### The fixed file
- `--fix` is refused while a repeat is open. It changes no answer or group, and works while another run has the hunt open, unless FILE is the trial file.
- Its first line counts changes, not groups. Its second cites the latest trial with the same bytes, even one that had other changes or that now splits a group.
- FILE is replaced whole or not at all. An existing one keeps its permissions, a symbolic link is followed, and a missing folder isn't made. If it's the trial file and a copy is kept, standard error names the copy.

### Settings and sections
- A repeated name is numbered, as in `server#2`, and a TOML table that follows a `[[server]]` is named after it, as in `server#2.tls`. A line, or an item or a document with no key, is numbered by its place in the working file, as in `line 12`, or in the broken one, as in `new line 12`.
- A setting or a section has changed if anything but spacing differs before its value, as with `export`, `:` for `=`, quotes around a YAML key, or `[[s]]` for `[s]`. Such a section is one difference.
- A changed setting brings its own spacing and any comment on its line. An added or removed one also brings or takes the comments above it.
- A section that only one file has is in a trial whenever one of its settings is.
- A last line with no ending doesn't make a file's endings mixed. If both files have the same ending throughout, so does every trial.
- Two files that are read as JSON or YAML are one difference, `(whole file)`, if one is a list and the other a mapping, or if their top levels are indented or anchored differently.

### INI-like files
- In a name, a quote counts only if it's closed on its line and doesn't follow a letter or a digit. A `]` within a section's quotes doesn't end its name.
- A value goes on over lines that are indented further. It goes on past a blank line or a comment only if it follows a colon, begins below its name, or already has such a line.
- In a trial, a setting loses any indentation that would put it further in than the ones above it, unless it's further in in its own file too.

### YAML
- Files aren't read as YAML if they have any directive but the same opening `%YAML`, or a document that's several lines of bare text, as below Markdown's front matter. Two files that are each just a YAML list in brackets are compared by lines.
- A value in quotes or brackets goes on until it's closed, however its lines are indented. One that's never closed ends as any other value does.
- The line breaks and spaces that end a block of text are part of its value wherever YAML counts them.
- A mapping that both files have keeps its key, and is `{}`, in a trial that has none of its settings.
- Each item of an `!!omap` or `!!pairs` is one setting, since it wouldn't load with more keys or fewer.

### Lists and documents
- A `name` or an `id` is an item's key only if it's text or a number. The key of an item that's text is what precedes the first `=`, if that's one or more letters, digits, `_`, `-` and `.`. Quotes, anchors, tags and comments aren't part of a key. `true`, `false`, null and an alias aren't text, but `yes` and `on` are.
- Items pair by key, and a repeated key is treated as a repeated name is. Of those with no key, equal ones pair first, so as to keep the most items in order, counting those with keys. The rest pair off in order if they follow the same paired item, or none, in both files.
- Items are equal whatever their comments, spacing, quotes or order of settings. Once they're paired, other quotes or another comment on a value's line is a change, as it is for any setting.
- An item that only one file has goes after the nearest paired item above it in that file, or else first. Where added and removed items meet, the added ones come first.
- An emptied list is `[]`. In YAML that's on the line below its key. The comments above a list's first item stay at the top of the list.
- Documents follow the rules for items if either file has several, and a trial may have none. `---`, `...` and a document that's empty or only comments are layout, but whichever document comes first in a trial loses those above it.

### Stretches
- Either file may have the typo. An entry is looked for in the values of its own section, and of the sections inside that. A line counts only if the other file's value has fewer like it.
- A setting or a section is recognized by its name. An item is recognized by its key, or else its first line, or by any dash that's read as part of a value other than a block of text. A document is recognized by its `kind`, its `name` or such a `---`.
- A well-formed YAML entry that only one file has at the end of a section is also looked for among those just below that section. So moving a setting in or out by one level, in place, is one difference.
- A stretch has all of the entry that was taken in, and of any siblings with its name, or that have no key if it has none. Of the sibling that holds the value, it has the differences from that value on, or all of them if that's an item.
- It's named after its first and last parts, and `s` can't separate it. An added or removed entry that follows it in its own file comes after all of it.
