"""Opens a hunt on a pair of texts in the built program, and puts up any of its trials."""
import json
import re
from pathlib import Path

from program import Run, report, write_pair


class Hunt:
    """A new hunt on the files good and bad, whose trial file is trial. `saved` is its hunt.json."""

    def __init__(self, texts, folder, options=()):
        write_pair(*texts)
        self.arguments = ["good", "bad", "trial", "--hunt", folder, *options]
        self.file = Path(folder, "hunt.json")
        self.first_screen()
        self.saved = json.loads(self.file.read_text())

    def first_screen(self):
        with Run(self.arguments) as run:
            return run.first_screen()

    def parts(self):
        """For each difference, returns its name, or the names that the report shows in it if it's a stretch."""
        rows = report(self.arguments).split("Every difference:\n")[1].splitlines()
        return [
            sorted(set(re.findall(r"(?:^ +|; | → )‹?(.+?): ", row.split(name, 1)[1]))) if " to " in name else [name]
            for name, row in zip(self.saved["differences"], rows, strict=True)
        ]

    def put_up_random_trial(self, rng):
        """Returns the positions of its changes, and its screen. The hunt puts up any set that it's asked to repeat."""
        chosen = [at for at in range(len(self.saved["differences"])) if rng.random() < 0.5]
        self.file.write_text(json.dumps({**self.saved, "trials": [{"changes": chosen, "verdict": "unclear"}], "repeat": 0}))
        return chosen, self.first_screen()
