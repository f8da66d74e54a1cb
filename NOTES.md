# Notes

## Open questions
- YAML that's compared by lines, as it is with several documents, is warned of lost aliases, but nothing in it is tied, since it has no settings. Should its lines be tied?
- Only `w`, `f`, `c` and `u` wait for a pause. So stray typing can still quit, open a repeat, tie or separate on the Differences page, or confirm an answer about an altered file with `y`. Should those keys wait too?

## Rules that must always hold
1. Settings that I declared inseparable always change together.
2. I'm never asked about a file whose bytes I've already answered for, unless I ask.
3. A result is minimal only if I saw its file fail, and saw the file work that each removal of one group makes.
4. "Can't tell" never counts as a pass, or as a failure.
5. However the hunt is interrupted, no answer that it accepted is lost.
6. The trial file is my working configuration with exactly the changes on the screen, and my answer is recorded against those.
7. My two configurations are never written to, and nothing that I had in the trial file is lost.
8. I'm never given a trial that has an alias without an anchor above it, unless I'm warned.

## Other rules
- The first two trials are the broken and the working configuration. The hunt stops, and offers a repeat, if the broken one isn't seen to fail or the working one fails. It goes on if the working one is unclear.
- While it narrows, the hunt passes over a set whose changes all worked in a larger trial. It never does that for the final removals.
- Minimal doesn't mean smallest or only: another set of changes may fail too.
- `w`, `f`, `c` or `u` is ignored, and the screen says so, within 0.7 seconds of any key that types a character, even a space or a key that was itself ignored. Tab, the arrows, Esc, Enter, Backspace, a paste and keys with Ctrl or Alt don't start that wait. Time that the program spends busy, as on a slow disk, doesn't count toward it.
- Two sets of changes that make the same file, byte for byte, are one trial. Its latest answer stands for both, even "can't tell", whether that came from a repeat or from a saved hunt with two answers for the file. Undoing or repeating it acts on every set that took its answer.
- An answer that's taken over has no trial number and doesn't count as an answer. A result that rests on it cites the trial that was tested, and says "same file".
- An undo drops an open repeat. If the answer that it takes back wasn't the first for its file, that trial is open again as a repeat, unless it now splits a group.
- Groups are saved with the hunt, and `--together` adds to them. `--report` ignores it. A name that neither file has is refused. A name with no numbers covers every repeat, so `server.host` is also `server#2.host`. A setting in a section that's one difference stands for that difference.
- When groups change, every answer is kept, but a trial that splits a group counts only for a set of whole groups that makes the same file. It can be repeated only while a result rests on it, and then it comes up as that set.
- A hunt isn't resumed if either configuration has changed by a byte, if its file is damaged, or while another run has it open.
- Opening a finished hunt leaves the trial file alone until `t` is pressed.
- The trial file has to be an ordinary file, or a symbolic link to one. While it leads to a configuration or to hunt.json, it isn't written and no answer is taken. A new one is private if either configuration isn't readable by everyone.
- The saved hunt has the settings' names and no values.
- A repeated name is numbered, as in `server#2`, and a TOML table that follows a `[[server]]` is named after it, as in `server#2.tls`. A line is `line 12` by its place in the working file, or `new line 12` by its place in the broken one.
- A setting or a section has changed if anything but spacing differs before its value, as with `export`, `:` for `=`, quotes around a YAML key, or `[[s]]` for `[s]`. Such a section is one difference.
- A changed setting brings its own spacing and any comment on its line. An added or removed one also brings or takes the comments above it.
- An INI-like value goes on over lines that are indented further. It goes on past a blank line or a comment only if it follows a colon, begins below its name, or already has such a line.
- A YAML mapping that both files have keeps its key, and is `{}`, in a trial that has none of its settings.
- A section that only one file has is in a trial whenever one of its settings is. A YAML mapping that's indented or anchored differently in the two files is one difference, which at the top level is called `(whole file)`.
- The line breaks that end a block of YAML text are part of its value wherever YAML counts them.
- In an INI-like trial, a setting loses any indentation that would put it further in than the ones above it, unless it's further in in its own file too.
- A trial whose settings run together, as when one ends in a backslash and gains a neighbor, is still written and can be answered. The screen warns of it, and so does the report if that's the result.
- A new hunt on files that are read as YAML takes each anchor that some difference adds or removes, and ties all the differences that add or remove it or an alias of it. Each setting of a mapping that only one file has adds or removes that mapping's anchor. An anchor that both files have on one setting ties nothing. Two anchors with one name are taken as one.
- Those are ordinary groups: they join declared ones, `s` separates them, and a resumed hunt isn't tied afresh.
- A trial that has an alias with no anchor above it, in its own document, is still written and can be answered. The screen names up to 20 such aliases and counts the rest, and the report names all of a result's. Files that aren't read as YAML get this warning only if the two have, between them, an anchor and an alias of one name.
- The exit code is 0 after `q` or a report, 1 if the hunt can't start, 2 for a wrong command line, and 130 after Ctrl-C.
