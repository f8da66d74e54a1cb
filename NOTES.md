# Notes

## Open questions
- SPEC.md names no configuration format. The program matches settings by name in JSON, YAML and INI-like files, and compares anything else line by line. Is a format missing that should be matched by name?
- SPEC.md doesn't say which answer stands when a trial is repeated on request. The latest one does, even if it's "can't tell".

## Rules that must always hold
1. Settings that I declared inseparable always change together.
2. I'm never given a trial that I've already answered, unless I ask for it.
3. A result is called minimal only if I saw it fail, and saw it work with any one of its groups removed.
4. "Can't tell" never counts as a pass, or as a failure.
5. However the hunt is interrupted, no answer that it accepted is lost.
6. The trial file is my working configuration with exactly the changes on the screen, and my answer is recorded against those.
7. My two configurations are never written to, and nothing that I had in the trial file is lost.
