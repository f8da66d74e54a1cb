# Reviews

## 2027-01-07, at c1db776
⏎ is a line break, and ␍ is a carriage return. The rules are those of NOTES.md.

### What was tried
Hunts were played through the built program on a pseudo-terminal, with a restart after each answer. Apart from what's listed below, these were fine:
- About 55 pairs of files made by hand, and 28,000 small random pairs, none of which failed to start. Python's YAML parser read 23,000 of their trials.
- `--fix` onto links, folders, a pipe, standard output, the configurations, the trial file and an open hunt.
- Configurations from pipes, a hunt.json that's empty or cut short, and two runs at once.
- One culprit among eighty, in 27 places: 13 trials at most.
- 100,000 settings or items with 20,000 differences: under 3 seconds to resume and answer. With a value of 10 MB, that took up to 11.

### Bugs, worst first
**1. Settings whose names agree up to a colon are taken for one setting, so the result and the fix are wrong.**
- Input: working `"test:unit" = 1⏎`, broken `"test:lint" = 0⏎"test:unit" = 2⏎`, both valid TOML. It fails whenever `"test:lint"` is there.
- Right: the result is that `"test:lint"` was added, and the fixed file is `"test:unit" = 2⏎`. README.md says that TOML is covered and settings are matched by name. See also rules 6 and 11.
- Seen: the "minimal" result is a setting called `"test`, changed from `unit" = 1` to `lint" = 0`. The fixed file is `"test:unit" = 1⏎"test:unit" = 2⏎`, which has a key twice, and so isn't TOML. There's no warning.
- The same happens with `Db:Host=a⏎` against `Db:Timeout=0⏎Db:Host=b⏎`, and `--together` refuses names such as `Db:Host`. For an .npmrc, `//r.example/:_authToken=old⏎` against `//r.example/:always-auth=false⏎//r.example/:_authToken=new⏎` gives a fix with both tokens. YAML whose top-level keys have `=` goes the same way: `cn=a: 1⏎` against `cn=b: 0⏎cn=a: 2⏎` gives the fix `cn=a: 1⏎cn=a: 2⏎`. In each, the added setting was the culprit.

**2. When line endings are the cause, an innocent added setting is blamed.**
- Input: working `MODE=prod⏎`, broken `MODE=prod␍⏎DELAY=0␍⏎`, as after an edit on Windows. The test is `. ./trial; sleep ${DELAY:-0} && [ $MODE = prod ]`, which only the carriage returns break.
- Right: the trial that shows just "DELAY added: 0" is `MODE=prod⏎DELAY=0⏎` (rule 6). The result is `(layout)`, and the fixed file has both settings and no ␍ (rule 11). A changed setting already takes its line ending from the layout.
- Seen: that trial is `MODE=prod⏎DELAY=0␍⏎`, and the "minimal" result is "DELAY added: 0", with no sign of the ␍. The fixed file is `MODE=prod␍⏎`, which has lost a good setting and still fails.
- Even when `(layout)` is blamed, the fix keeps a ␍ on each added line. With `a=1⏎` against `a=1␍⏎b=2␍⏎`, failing on `a=1␍`, it's `a=1⏎b=2␍⏎`.

**3. What the trial file held is lost if the trial file is a link to its kept copy.**
- Input: working `a=1⏎`, broken `a=2⏎`, and `mine=1⏎` in the trial file. Start the hunt and quit. Put the old contents back for now with `ln -sf hunt/replaced-6e9507703daa trial`, and then resume.
- Right: `mine=1⏎` survives (rule 7). README.md has `--fix` refuse a kept copy for that reason.
- Seen: the screen says "What trial held is kept in hunt/replaced-6e9507703daa", but that file now has `a=2⏎`, and `mine=1⏎` is nowhere. Naming the copy as TRIAL does the same.

**4. Opening a finished hunt with a new `--together` puts the failing set back in the trial file.**
- Input: working `a=1⏎b=1⏎c=1⏎d=1⏎`, broken with each set to 2, failing on `b=2`. Finish, run `--fix trial`, and open the hunt with `--together c,d`. The result is the same, and there's nothing to test.
- Right: NOTES.md says "Opening a finished hunt leaves the trial file alone until `t` is pressed."
- Seen: the mended file is replaced by `a=1⏎b=2⏎c=1⏎d=1⏎` before any key. The screen does say so, and a copy is kept.

**5. A YAML mapping against a YAML list in brackets gives a trial that doesn't load.** This is unlikely in practice.
- Input: working `a: 1⏎`, broken `[s]⏎`.
- Right: one difference, `(whole file)`, as NOTES.md says, or else a warning (rule 10).
- Seen: they're read as INI, and the trial that only adds `s` is `a: 1⏎[s]⏎`, with no warning. That trial was put up as a repeat, by editing hunt.json.

### For the owner to decide
These could hurt a user, but are documented or could have been meant.
- **Repeated names pair by place, and `--fix` then writes a mixture.** Working `[[s]]⏎name="a"⏎p=1⏎`, broken `[[s]]⏎name="new"⏎p=9⏎[[s]]⏎name="a"⏎p=2⏎`, failing on `"new"`: the fix has two tables named "a", one with `p=9`. Repeated `Environment=` lines in a systemd unit do likewise. README.md gives this limit only for items with no key, where `/data/a` against `-v`, `/data/b` gives a fix with both paths.
- **A flag and its value that weren't tied:** with `--wait` and `"0"` added to a list, the result is `--wait`, and the fix keeps a stray `"0"`.
- **A TOML trial may not load, with no warning.** If `serde = "1"` becomes the table `[dependencies.serde]`, a trial can have both. Rule 10 covers only JSON and YAML.
- **A fix can be said to work though its bytes were never tested.** Replace the trial file, press `w` and confirm with `y`, and `--fix` later prints "Trial 3 had that file: works."
- **A value that ends in a backslash takes the blame for the next line.** With `dir=C:\logs\⏎b=1⏎` against `dir=C:\new\⏎b=2⏎`, failing on `b=2`, the fix takes back both, as "1 change".
- **A fix with a lost anchor exits with 0,** so a script would go on to use it. This is the open question in NOTES.md.
- **hunt.json is readable by everyone even when both configurations are private,** and it has each differing item's `id` or `name`. A new trial file is too, if only their folder makes the configurations private.
- **An edit to a kept copy is overwritten** if the trial file comes to hold the copy's first contents again.
- **Thousands of equal added lines that are all needed take minutes.** A report took 8 seconds for 3,000 and 61 for 6,000, and playing that hunt took 4 minutes.

## 2027-01-07, a second review, at f903d0a
The code is as it was for the review above, whose findings aren't repeated. The signs are the same.

### What was tried
Hunts were played through the built program on a pseudo-terminal. Apart from what's listed below, these were fine:
- 232 broken files that don't load, each a YAML, TOML, JSON or INI file with four good changes and a one-character typo. Python's parsers gave the answers, and read the fixes.
- About 30 pairs made by hand, with other encodings, invisible characters and files that are compared by lines.
- 30 hunts with two or three culprits among eighty, half with a region of "can't tell": 41 trials at most, no file twice, and every minimal result right.
- Every page and the dialog at sizes from 1 by 1 up, a paste, keys under the dialog, signals, Ctrl-Z and a closed terminal.
- Options in any order, odd paths for TRIAL and `--hunt`, dangling links, and a trial file that another user owns.
- 20,000 changed lines, 1,200 inserted lines, 100,000 items of two values, a bracket that's never closed, deep nesting and 2 MB of random bytes. Each started within a second, but for 1,500 levels of TOML tables, which took 10.

### Bugs, worst first
**1. When the cause is a missing quote or a stray space, `--fix` deletes settings that both files have.**
- Input: working `A="x"⏎PORT=80⏎B="y"⏎`, broken `A="x⏎PORT=80⏎B="y"⏎`. The test is `. ./trial`. The files differ by one quote.
- Right: the fixed file is the working one, as it is when the same settings are written in YAML. The lines for `PORT` and `B` are the same in both files, and the ticket wants just the culprit taken out.
- Seen: the result is `A`, and the fixed file is `A="x"⏎`, called "the broken configuration without 1 change". It loads, and there's no warning but the usual "That file hasn't been tested." `PORT` and `B` are listed as "removed" among the other differences, and trials have those lines twice.
- In TOML, `name="a"⏎[db]⏎host="h"⏎pool=1⏎` against `name="a⏎[db]⏎host="h"⏎pool=2⏎` gives the fix `name="a"⏎pool=2⏎`. The table is gone, and `pool` has moved to the top level.
- In YAML, one space does it. `port: 1⏎db:⏎  host: h⏎` against the same with a space before `db` gives `port: 1⏎`. `v:⏎- name: a⏎- name: b⏎` against the same with a space before the second dash gives `v:⏎  []⏎`, which has lost both items.
- A harmless indent does it too: `A=1⏎B=1⏎` against `A=2⏎ B=1⏎`, failing on `A=2`, gives `A=1⏎`. NOTES.md says that such a value goes on, but not that the fix loses `B`.
- Of the typos above, 41 of the 105 in YAML and 8 of the 51 in TOML gave a fix that loads and has lost settings.

**2. A run that's left open overwrites the answers of a new hunt in its folder.**
- Input: working `a=1⏎b=1⏎`, broken `a=2⏎b=2⏎`. Open the hunt and leave it. In another window, start over with `rm -r hunt`, and finish the new hunt, failing on `b=2`. Then press `f` in the first window.
- Right: the first run refuses to save, and the four new answers survive (rule 5). README.md says that only one run at a time has a hunt.
- Seen: the key is taken with no warning, and `--report` goes from "Minimal" to "Unfinished: 2 of 2 changes still under suspicion after 1 answer". The four answers are nowhere.
- It's the same after `mv hunt hunt.old`, even if the new hunt is about two other files. That one is then refused, as having begun with a different working file.

**3. A UTF-16 file whose first line is the culprit gets a fix that can't be read.**
- Input: working `a=1␍⏎`, broken `z=0␍⏎a=1␍⏎`, both in UTF-16LE with a byte-order mark, as Windows PowerShell writes them. It fails whenever `z` is there.
- Right: the fixed file is the working one (rule 11), or else the files are refused. Nothing says that they have to be UTF-8.
- Seen: the fixed file is the 11 bytes `00 61 00 3d 00 31 00 0d 00 0a 00`, with no mark and every character out of step. The exit code is 0, with no warning. Trial 3 has a second mark in mid-file, and is out of step from there.

**4. In a file that isn't UTF-8, different names of one length are taken for one setting.**
- Input: working `порт=1⏎`, broken `хост=0⏎порт=2⏎`, both in Windows-1251. It fails whenever `хост` is there.
- Right: the result is that `хост` was added, and the fixed file is `порт=2⏎`, as it is in UTF-8. README.md says that settings are matched by name.
- Seen: the "minimal" result is `����`, changed from `����=1` to `����=0`. The fixed file is `порт=1⏎порт=2⏎`, with no warning. The harm is that of the first review's bug 1, but these names have no colon.

### For the owner to decide
These could hurt a user, but are documented or could have been meant.
- **A moved line or a misspelled name is two differences, so a fix can have neither half.** With `allow a;⏎root x;⏎index y;⏎deny all;⏎` against the same with `deny all;` moved to the top, the fix has no `deny all;`. With `port=80⏎x=1⏎` against `prot=80⏎x=2⏎`, failing on the unknown name, it's `x=2⏎`.
- **A YAML typo can make a whole section one difference,** and the fix then takes back every good change in it, as "1 change". One space too few before a setting is enough.
- **Changed lines pair by place, however unlike they are.** `listen 80;⏎gzip on;⏎` against `deny all;⏎listen 81;⏎`, failing on `deny`, gives a fix with both `listen` lines. README.md gives this limit only for items.
- **Documents that differ only in namespace are one repeated name.** If `S/a` in `dev` is added above a changed `S/a` in `prod`, and is the culprit, the fix has two in `prod`, one with dev's values.
- **JSON with comments, and YAML that's just `{}`, are compared by lines,** so a trial can lack a comma, or be `{}⏎b: 1⏎`, with no warning. Rule 10 allows it, but tsconfig.json and an empty Helm values file are common.
- **Stray typing is ignored only for `w`, `f`, `c` and `u`.** `ls` on the Differences page separates a declared group, and saves that. `grep` on the Answers page replaces the trial under test with a repeat. `git status` on a finished hunt puts the failing set over a mended trial file, and its second `t` clears the notice that names the kept copy.
- **An invisible culprit stays invisible.** A zero-width space shows as `abc → abc`, and a no-break space as `x y → x y`, on the screen and in the report.
- **A trial file that's already there keeps its permissions,** so one that everyone can read is given the secrets of two private configurations. And a new one isn't executable when both configurations are.
