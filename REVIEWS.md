# Reviews

## 2027-01-07, at c1db776
⏎ is a line break, and ␍ is a carriage return. The rules are those of NOTES.md.

### What was tried
Hunts were played through the built program on a pseudo-terminal, with a restart after each answer. Apart from what's listed below, these were fine:
- About 55 pairs of files made by hand, and 28,000 small random pairs, none of which failed to start. Python's YAML parser read 23,000 of their trials.
- `--fix` onto links, folders, a pipe, standard output, the configurations, the trial file and an open hunt.
- Configurations from pipes, a hunt.json that's empty or cut short, and two runs at once.
- One culprit among eighty, in 27 places: 13 trials at most.
- 100,000 settings or items with 20,000 differences: under 3 seconds to resume and answer. With a value of 10 MB, that took up to 11.

### Bugs, worst first
**1. Settings whose names agree up to a colon are taken for one setting, so the result and the fix are wrong.**
- Input: working `"test:unit" = 1⏎`, broken `"test:lint" = 0⏎"test:unit" = 2⏎`, both valid TOML. It fails whenever `"test:lint"` is there.
- Right: the result is that `"test:lint"` was added, and the fixed file is `"test:unit" = 2⏎`. README.md says that TOML is covered and settings are matched by name. See also rules 6 and 11.
- Seen: the "minimal" result is a setting called `"test`, changed from `unit" = 1` to `lint" = 0`. The fixed file is `"test:unit" = 1⏎"test:unit" = 2⏎`, which has a key twice, and so isn't TOML. There's no warning.
- The same happens with `Db:Host=a⏎` against `Db:Timeout=0⏎Db:Host=b⏎`, and `--together` refuses names such as `Db:Host`. For an .npmrc, `//r.example/:_authToken=old⏎` against `//r.example/:always-auth=false⏎//r.example/:_authToken=new⏎` gives a fix with both tokens. YAML whose top-level keys have `=` goes the same way: `cn=a: 1⏎` against `cn=b: 0⏎cn=a: 2⏎` gives the fix `cn=a: 1⏎cn=a: 2⏎`. In each, the added setting was the culprit.

**2. When line endings are the cause, an innocent added setting is blamed.**
- Input: working `MODE=prod⏎`, broken `MODE=prod␍⏎DELAY=0␍⏎`, as after an edit on Windows. The test is `. ./trial; sleep ${DELAY:-0} && [ $MODE = prod ]`, which only the carriage returns break.
- Right: the trial that shows just "DELAY added: 0" is `MODE=prod⏎DELAY=0⏎` (rule 6). The result is `(layout)`, and the fixed file has both settings and no ␍ (rule 11). A changed setting already takes its line ending from the layout.
- Seen: that trial is `MODE=prod⏎DELAY=0␍⏎`, and the "minimal" result is "DELAY added: 0", with no sign of the ␍. The fixed file is `MODE=prod␍⏎`, which has lost a good setting and still fails.
- Even when `(layout)` is blamed, the fix keeps a ␍ on each added line. With `a=1⏎` against `a=1␍⏎b=2␍⏎`, failing on `a=1␍`, it's `a=1⏎b=2␍⏎`.

**3. What the trial file held is lost if the trial file is a link to its kept copy.**
- Input: working `a=1⏎`, broken `a=2⏎`, and `mine=1⏎` in the trial file. Start the hunt and quit. Put the old contents back for now with `ln -sf hunt/replaced-6e9507703daa trial`, and then resume.
- Right: `mine=1⏎` survives (rule 7). README.md has `--fix` refuse a kept copy for that reason.
- Seen: the screen says "What trial held is kept in hunt/replaced-6e9507703daa", but that file now has `a=2⏎`, and `mine=1⏎` is nowhere. Naming the copy as TRIAL does the same.

**4. Opening a finished hunt with a new `--together` puts the failing set back in the trial file.**
- Input: working `a=1⏎b=1⏎c=1⏎d=1⏎`, broken with each set to 2, failing on `b=2`. Finish, run `--fix trial`, and open the hunt with `--together c,d`. The result is the same, and there's nothing to test.
- Right: NOTES.md says "Opening a finished hunt leaves the trial file alone until `t` is pressed."
- Seen: the mended file is replaced by `a=1⏎b=2⏎c=1⏎d=1⏎` before any key. The screen does say so, and a copy is kept.

**5. A YAML mapping against a YAML list in brackets gives a trial that doesn't load.** This is unlikely in practice.
- Input: working `a: 1⏎`, broken `[s]⏎`.
- Right: one difference, `(whole file)`, as NOTES.md says, or else a warning (rule 10).
- Seen: they're read as INI, and the trial that only adds `s` is `a: 1⏎[s]⏎`, with no warning. That trial was put up as a repeat, by editing hunt.json.

### For the owner to decide
These could hurt a user, but are documented or could have been meant.
- **Repeated names pair by place, and `--fix` then writes a mixture.** Working `[[s]]⏎name="a"⏎p=1⏎`, broken `[[s]]⏎name="new"⏎p=9⏎[[s]]⏎name="a"⏎p=2⏎`, failing on `"new"`: the fix has two tables named "a", one with `p=9`. Repeated `Environment=` lines in a systemd unit do likewise. README.md gives this limit only for items with no key, where `/data/a` against `-v`, `/data/b` gives a fix with both paths.
- **A flag and its value that weren't tied:** with `--wait` and `"0"` added to a list, the result is `--wait`, and the fix keeps a stray `"0"`.
- **A TOML trial may not load, with no warning.** If `serde = "1"` becomes the table `[dependencies.serde]`, a trial can have both. Rule 10 covers only JSON and YAML.
- **A fix can be said to work though its bytes were never tested.** Replace the trial file, press `w` and confirm with `y`, and `--fix` later prints "Trial 3 had that file: works."
- **A value that ends in a backslash takes the blame for the next line.** With `dir=C:\logs\⏎b=1⏎` against `dir=C:\new\⏎b=2⏎`, failing on `b=2`, the fix takes back both, as "1 change".
- **A fix with a lost anchor exits with 0,** so a script would go on to use it. This is the open question in NOTES.md.
- **hunt.json is readable by everyone even when both configurations are private,** and it has each differing item's `id` or `name`. A new trial file is too, if only their folder makes the configurations private.
- **An edit to a kept copy is overwritten** if the trial file comes to hold the copy's first contents again.
- **Thousands of equal added lines that are all needed take minutes.** A report took 8 seconds for 3,000 and 61 for 6,000, and playing that hunt took 4 minutes.
