# Notes

## Open questions
- SPEC.md names no configuration format. The program matches settings by name in JSON, YAML and INI-like files, and compares anything else line by line. Is a format missing that should be matched by name?
- SPEC.md doesn't say which answer stands when a trial is repeated on request. The latest one does, even if it's "can't tell".
- SPEC.md doesn't say what's left of a YAML mapping that both files have, when a trial has none of its settings. It's written as `{}`, as in JSON. Should its key go too?

## Rules that must always hold
1. Settings that I declared inseparable always change together.
2. I'm never given a trial that I've already answered, unless I ask for it.
3. A result is called minimal only if I saw it fail, and saw it work with any one of its groups removed.
4. "Can't tell" never counts as a pass, or as a failure.
5. However the hunt is interrupted, no answer that it accepted is lost.
6. The trial file is my working configuration with exactly the changes on the screen, and my answer is recorded against those.
7. My two configurations are never written to, and nothing that I had in the trial file is lost.

## Other rules
- The first two trials are the broken and the working configuration. The hunt stops, and offers a repeat, if the broken one isn't seen to fail or the working one fails. It goes on if the working one is unclear.
- While it narrows, the hunt passes over a set whose changes all worked in a larger trial. It never does that for the final removals.
- Minimal doesn't mean smallest or only: another set of changes may fail too.
- A trial is known by its set of changes. Two sets that happen to make the same file, as when either of two equal lines is removed, are two trials.
- `w`, `f`, `c` or `u` within 0.7 seconds of the same key is ignored, so that a held key can't answer trials that weren't tried.
- An undo drops an open repeat. If the answer that it takes back was to a repeat, that repeat is open again, unless it now splits a group.
- Groups are saved with the hunt, and `--together` adds to them. `--report` ignores it. A name that neither file has is refused.
- When groups change, every answer is kept, but a trial that splits a group no longer counts and can't be repeated.
- A hunt isn't resumed if either configuration has changed by a byte, if its file is damaged, or while another run has it open.
- Opening a finished hunt leaves the trial file alone until `t` is pressed.
- The trial file has to be an ordinary file, or a link to one. A new one is private if either configuration isn't readable by everyone.
- The saved hunt has the settings' names and no values. The screen and the report show values, even secret ones.
- A repeated name is numbered, as in `server#2`. A line is `line 12` by its place in the working file, or `new line 12` by its place in the broken one.
- A section that only one file has is in a trial whenever one of its settings is. A YAML mapping that's indented or anchored differently in the two files is one difference, which at the top level is called `(whole file)`.
- The line breaks that end a block of YAML text are part of its value wherever YAML counts them.
- In an INI-like trial, a setting loses any indentation that would put it further in than the ones above it, unless it's further in in its own file too.
- A trial whose settings run together, as when one ends in a backslash and gains a neighbor, is still written and can be answered. The screen warns of it.
- The exit code is 0 after `q` or a report, 1 if the hunt can't start, 2 for a wrong command line, and 130 after Ctrl-C.
