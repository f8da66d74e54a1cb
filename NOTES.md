# Notes

## Rules that must always hold
1. Settings that I declared inseparable always change together.
2. I'm never asked about a file whose bytes I've already answered for, unless I ask.
3. A result is minimal only if I saw its file fail, and saw the file work that each removal of one group makes.
4. "Can't tell" never counts as a pass, or as a failure.
5. However the hunt is interrupted, no answer that it accepted is lost, or comes to stand for other bytes.
6. The trial file is my working configuration with exactly the changes on the screen, line endings included, and my answer is recorded against those.
7. My two configurations are never written to, and nothing that I had in the trial file is lost.
8. I'm never given a trial that has an alias without an anchor above it, unless I'm warned.
9. Every list in a trial has exactly the items, values and order that the changes on the screen call for. No item or document is lost, doubled or run into its neighbor. A block of YAML text may gain a line break, if I'm warned.
10. If both of my JSON or YAML files load, so does every trial, unless I'm warned or they're compared by lines. A well-formed trial whose aliases have anchors counts as loading.
11. The fixed file has none of the result's changes, and all of the others.
12. The fixed file is said to work only if that's my latest answer for those very bytes.
13. A setting, section or item that both files have is once in every trial and fix, even where one file has it inside the value above. README.md gives the limit.

## Other rules
- The first two trials are the broken and the working configuration. The hunt stops, and offers a repeat, if the broken one isn't seen to fail or the working one fails. It goes on if the working one is unclear.
- While it narrows, the hunt passes over a set whose changes all worked in a larger trial. It never does that for the final removals.
- Minimal doesn't mean smallest or only: another set of changes may fail too.
- `w`, `f`, `c` or `u` is ignored, and the screen says so, within 0.7 seconds of any key that types a character, even a space or a key that was itself ignored. Tab, the arrows, Esc, Enter, Backspace, a paste and keys with Ctrl or Alt don't start that wait. Time that the program spends busy, as on a slow disk, doesn't count toward it.
- Two sets of changes that make the same file, byte for byte, are one trial. Its latest answer stands for both, even "can't tell", whether that came from a repeat or from a saved hunt with two answers for the file. Undoing or repeating it acts on every set that took its answer.
- An answer that's taken over has no trial number and doesn't count as an answer. A result that rests on it cites the trial that was tested, and says "same file".
- An undo drops an open repeat. If the answer that it takes back wasn't the first for its file, that trial is open again as a repeat, unless it now splits a group.
- Groups are saved with the hunt, and `--together` adds to them. `--report` and `--fix` ignore it. A name that neither file has is refused. A name with no numbers covers every repeat, so `server.host` is also `server#2.host`. A setting in a section that's one difference stands for that difference.
- When groups change, every answer is kept, but a trial that splits a group counts only for a set of whole groups that makes the same file. It can be repeated only while a result rests on it, and then it comes up as that set.
- A hunt isn't resumed if either configuration has changed by a byte, if its file is damaged, or while another run has it open.
- A run whose folder was moved can go on if that very folder is put back under its name.
- Opening a finished hunt leaves the trial file alone until `t` is pressed, unless `--together` ties something new.
- The trial file has to be an ordinary file, or a symbolic link to one. While it leads to a configuration, to hunt.json or to a kept copy, even by a hard link, it isn't written and no answer is taken. A new one is private if either configuration isn't readable by everyone.
- The saved hunt has the settings' names, which include items' keys, and no other values.
- A hunt that was saved before lists were compared by item keeps each list as one setting, and several documents as lines, for as long as it lasts.
- A name that's too long for the screen loses its start. So do the names of a group, taken as one, in a result's "without" row. The report gives them whole.
- A repeated name is numbered, as in `server#2`, and a TOML table that follows a `[[server]]` is named after it, as in `server#2.tls`. A line is `line 12` by its place in the working file, or `new line 12` by its place in the broken one.
- A setting or a section has changed if anything but spacing differs before its value, as with `export`, `:` for `=`, quotes around a YAML key, or `[[s]]` for `[s]`. Such a section is one difference.
- A file with no line break is treated like one with mixed endings. Otherwise, a last line with no ending doesn't make a file's endings mixed. If both files have the same ending throughout, so does every trial.
- A changed setting brings its own spacing and any comment on its line. An added or removed one also brings or takes the comments above it.
- In an INI-like name, a quote counts only if it's closed on its line and doesn't follow a letter or a digit. A `]` within a section's quotes doesn't end its name.
- An INI-like value goes on over lines that are indented further. It goes on past a blank line or a comment only if it follows a colon, begins below its name, or already has such a line.
- A YAML mapping that both files have keeps its key, and is `{}`, in a trial that has none of its settings.
- A section that only one file has is in a trial whenever one of its settings is. A YAML mapping that's indented or anchored differently in the two files is one difference, which at the top level is called `(whole file)`.
- The line breaks and spaces that end a block of YAML text are part of its value wherever YAML counts them.
- In an INI-like trial, a setting loses any indentation that would put it further in than the ones above it, unless it's further in in its own file too.
- A trial whose settings run together, as when one ends in a backslash and gains a neighbor, is still written and can be answered. The screen warns of it, and so does the report if that's the result.
- A new hunt on files that are read as YAML takes each anchor that some difference adds or removes, and ties all the differences that add or remove it or an alias of it. Each setting of a mapping that only one file has adds or removes that mapping's anchor. An anchor that both files have on one setting ties nothing. Two anchors with one name in one document are taken as one. Nothing is tied in files that are compared by lines.
- Those are ordinary groups: they join declared ones, `s` separates them, and a resumed hunt isn't tied afresh.
- A trial that has an alias with no anchor above it, in its own document, is still written and can be answered. The screen names up to 20 such aliases and counts the rest, and the report names all of a result's. Files that aren't read as YAML get this warning only if the two have, between them, an anchor and an alias of one name.
- The exit code is 0 after `q`, a report or a fix, 1 if the hunt can't start or the fix can't be written, 2 for a wrong command line, such as `--fix` with `--report`, and 130 after Ctrl-C.

### Stretches
- Stretches are found in YAML and INI-like files, whichever file has the typo. An entry is looked for in the values of its own section, and of the sections inside that. A line counts only if the other file's value has fewer like it.
- A setting or a section is recognized by its name. An item is recognized by its key, or else its first line, or by any dash that's read as part of a value other than a block of text. A document is recognized by its `kind`, its `name` or such a `---`.
- A well-formed YAML entry that only one file has at the end of a section is also looked for among those just below that section. So moving a setting in or out by one level, in place, is one difference.
- A stretch has all of the entry that was taken in, and of any siblings with its name, or that have no key if it has none. Of the sibling that holds the value, it has the differences from that value on, or all of them if that's an item.
- It's named after its first and last parts, and `--together` takes the name of any part. `s` can't separate it. An added or removed entry that follows it in its own file comes after all of it.
- A hunt that was saved with the parts of a stretch as separate differences is refused, even for `--report` and `--fix`.

### The fixed file
- `--fix` needs a saved hunt with a minimal or an unconfirmed result, and no open repeat. It changes no answer or group, and works while another run has the hunt open.
- Its first line counts changes, not groups. Its second cites the latest trial with the same bytes, even one that had other changes, that now splits a group, or whose answer I confirmed after the trial file was altered.
- FILE is refused if it leads to a configuration, to hunt.json or to a kept copy of the trial file (rules 5 and 7).
- FILE may be the trial file. Then what it held is kept as it is before a trial, and standard error names the copy (rule 7). That's refused while another run has the hunt open (rule 6).
- FILE is replaced whole or not at all. An existing one keeps its permissions, a symbolic link is followed, and a missing folder isn't made. A new one is private whenever a new trial file would be.
- A fixed file that would have a warning as a trial is still written, with the warning on standard error and exit code 0 (rules 8 and 10).

### Lists and documents
- A JSON list, or a YAML list with dashes, that both files have is a section. A list, an item or a document that only one file has is one difference. So is a YAML list in brackets, one that's indented or anchored differently in the two files, and any INI-like list. A file that's a list, against one that's a mapping, is `(whole file)`.
- An item's key is a mapping's `name`, or else its `id`, if that's text or a number. For text, it's what precedes the first `=`, if that's one or more letters, digits, `_`, `-` and `.`. Quotes, anchors, tags and comments aren't part of a key. `true`, `false`, null and an alias aren't text, but `yes` and `on` are.
- Items pair by key, and a repeated key is treated as a repeated name is. Of those with no key, equal ones pair first, so as to keep the most items in order, counting those with keys. The rest pair off in order if they follow the same paired item, or none, in both files.
- Items are equal whatever their comments, spacing, quotes or order of settings. Once they're paired, other quotes or another comment on a value's line is a change, as it is for any setting.
- An item with no key is `item 2` by its place in the working list, or `new item 2` by its place in the broken one.
- If paired items are in different orders, that's the difference `(order)` in their list. An item that only one file has goes after the nearest paired item above it in that file, or else first. Where added and removed items meet, the added ones come first.
- An emptied list is `[]`. In YAML that's on the line below its key. The comments above a list's first item stay at the top of the list.
- Each item of a YAML `!!omap` or `!!pairs` is one setting, since it wouldn't load with more keys or fewer.
- If either YAML file has several documents, they follow the rules for items. The key is `kind/metadata.name`, and without both it's `document 2` or `new document 2`. A trial may have no documents. `---`, `...` and a document that's empty or only comments are layout, but whichever document comes first in a trial loses those above it.
- Files aren't read as YAML if they have any directive but the same opening `%YAML`, or a document that's several lines of bare text, as below Markdown's front matter. Two files that are each just a YAML list in brackets are compared by lines.
- A YAML value in quotes or brackets goes on until it's closed, however its lines are indented. One that's never closed ends as any other value does.
