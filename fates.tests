import ./converters { Coarsening }

fn plain() -> Converter { Converter { name: "step", from: "a", to: "a" } }
fn keeping(field: Str) -> Converter { Converter { ..plain(), keeps: [field] } }
fn renaming(from: Str, to: Str) -> Converter { Converter { ..plain(), renames: [(from, to)] } }

fn coarsening(from: Str, to: Str, percent_lost: Percent) -> Converter {
  Converter { ..plain(), coarsens: [Coarsening { from, to, percent_lost }] }
}

fn fate_of(field: Str, steps: [Converter]) -> Fate {
  var budget = Budget.new(:unlimited)
  Tracker.new(steps).trace_of(field, edit budget).fate
}

test "a field is followed through its renames" {
  expect fate_of("x", []) == :kept
  expect fate_of("x", [renaming("x", "y"), keeping("y")]) == :renamed("y")
  expect fate_of("x", [renaming("x", "y"), renaming("y", "x")]) == :kept
  expect fate_of("x", [renaming("x", "y"), keeping("x")]) == :lost(1)
}

test "a converter's renames happen at the same time" {
  swapping = Converter { ..plain(), renames: [("x", "y"), ("y", "x")] }
  expect fate_of("x", [swapping]) == :renamed("y") and fate_of("y", [swapping]) == :renamed("x")
}

test "a field that isn't mentioned is lost" { expect fate_of("x", [keeping("y")]) == :lost(0) }

test "coarsenings add up, but never to a loss" {
  expect fate_of("x", [coarsening("x", "y", 20), renaming("y", "z")]) == :coarsened("z", 20)
  expect fate_of("x", [coarsening("x", "x", 20), coarsening("x", "x", 30)]) == :coarsened("x", 50)
  expect fate_of("x", [coarsening("x", "x", 60), coarsening("x", "x", 60)]) == :coarsened("x", 99)
}

test "a default doesn't bring a lost field back" {
  losing = Converter { ..plain(), loses: ["x"] }
  supplying = Converter { ..keeping("x"), defaults: ["x"] }
  expect fate_of("x", [losing, supplying, keeping("x")]) == :lost(0)
  expect fate_of("x", [Converter { ..losing, defaults: ["x"] }]) == :lost(0)
  expect fate_of("x", [supplying]) == :kept
}

test "a fate prints in words, which count steps from 1" {
  fates: List<Fate> = [:kept, :renamed("y"), :coarsened("y", 20), :lost(0)]
  expect fates.map(fate => "{fate}")
    == ["kept", "renamed to y", "coarsened to y, losing 20%", "lost at step 1"]
}
