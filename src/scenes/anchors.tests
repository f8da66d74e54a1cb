// YAML anchors and aliases: what a new hunt ties, and what it warns of.
import server/scenarios { read_file }
import ./steps {
  full_report, launch, play, press, quit, reported_leaders, screen, trial, with_pair,
}

with scenarios

const anchored = "base: &v 2\nz: 1\nuse: *v\n"
const unanchored = "base: 2\nz: 2\nuse: 2\n"

fn warns_of(shown: Str, alias: Str) -> Bool {
  shown.lines().any(line => line.contains("no anchor") and line.contains(alias))
}

test "an alias is tied to an anchor that's removed, so the real cause is found" {
  with_pair(anchored, unanchored, () => {
    program = launch()
    expect reported_leaders() == "1 2 1"
    tested = play(program, file => file.contains("z: 2"))
    expect tested.all(file => file.contains("*v") == file.contains("&v"))
    expect screen(program).contains("Minimal") and trial() == "base: &v 2\nz: 2\nuse: *v\n"
    quit(program)
  })
}

test "an alias that's separated from its anchor stays so, and has a warning" {
  with_pair(anchored, unanchored, () => {
    first = launch()
    press(first, "\t\ts")
    quit(first)
    second = launch()
    expect reported_leaders() == "1 2 3"
    press(second, "fw")
    expect trial() == "base: 2\nz: 2\nuse: *v\n" and warns_of(screen(second), "*v")
    quit(second)
  })
}

test "each setting of a new mapping brings its anchor, and that group joins a declared one" {
  bad = "z: 2\ndefaults: &d\n  retries: 3\n  wait: 5\nweb:\n  <<: *d\n  port: 80\n"
  with_pair("z: 1\nweb:\n  port: 80\n", bad, () => {
    (options, leaders) = each(("", "1 2 2 2"), ("--together z,defaults.wait", "1 1 1 1"))
    quit(launch(options))
    expect reported_leaders() == leaders
  })
}

test "an anchor that both files have ties nothing, and nor does a star in text" {
  with_pair("base: &v 1\nuse: 1\nglob: a*v\n", "base: &v 2\nuse: *v\nglob: '*w'\n", () => {
    program = launch()
    expect reported_leaders() == "1 2 3"
    _ = play(program, file => {
      expect not screen(program).contains("no anchor")
      file == read_file("bad")
    })

    quit(program)
  })
}

test "an alias above its anchor has a warning in the trial, the result and the report" {
  with_pair("use: 1\nbase: &v 1\n", "base: &v 1\nuse: *v\n", () => {
    program = launch()
    expect reported_leaders() == "1 2"
    press(program, "fw")
    expect trial() == "use: *v\nbase: &v 1\n" and warns_of(screen(program), "*v")
    press(program, "f")
    expect screen(program).contains("Minimal") and warns_of(screen(program), "*v")
    expect warns_of(full_report(), "*v")
    quit(program)
    again = launch()
    expect warns_of(screen(again), "*v")
    quit(again)
  })
}
