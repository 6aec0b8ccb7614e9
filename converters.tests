fn plain() -> Converter { Converter { name: "export", from: "a", to: "b" } }

fn halved(from: Str, to: Str) -> Coarsening { Coarsening { from, to, percent_lost: 50 } }

test "two converters can't share a name" {
  other = Converter { ..plain(), to: "c" }
  expect check_declarations([plain(), other]) fails :duplicate_name("export")

  innocent = Converter { ..plain(), name: "import" }
  expect check_declarations([innocent, plain(), other]) fails :duplicate_name("export")
}

test "a field can't have two fates" {
  converter = each(
    Converter { ..plain(), keeps: ["x"], loses: ["x"] },
    Converter { ..plain(), keeps: ["x"], renames: [("x", "y")] },
    Converter { ..plain(), keeps: ["x"], coarsens: [halved("x", "x")] },
    Converter { ..plain(), renames: [("x", "y"), ("x", "z")] },
    Converter { ..plain(), coarsens: [halved("x", "y")], loses: ["x"] },
  )

  expect check_declarations([converter]) fails :two_fates(Clash { converter: "export", field: "x" })
}

test "a field that arrives intact can't share its place" {
  converter = each(
    Converter { ..plain(), keeps: ["y"], renames: [("x", "y")] },
    Converter { ..plain(), renames: [("x", "y"), ("z", "y")] },
    Converter { ..plain(), keeps: ["y"], coarsens: [halved("x", "y")] },
  )

  expect check_declarations([converter]) fails :overwritten(Clash {
    converter: "export",
    field: "y",
  })
}

test "an intact field can't share its place with one that's coarsened, by however much" {
  coarsening = Coarsening { from: "x", to: "y", percent_lost: each(1, 50, 51, 99) }
  converter = each(
    Converter { ..plain(), keeps: ["y"], coarsens: [coarsening] },
    Converter { ..plain(), renames: [("z", "y")], coarsens: [coarsening] },
  )

  expect check_declarations([converter]) fails :overwritten(Clash {
    converter: "export",
    field: "y",
  })
}

fn copied(from: Str, to: Str, percent_lost: Loss = 0) -> Copying {
  Copying { from, to, percent_lost }
}

test "a copy can't be of a lost field, or give a field two percentages under one name" {
  converter = each(
    Converter { ..plain(), loses: ["x"], copies: [copied("x", "y")] },
    Converter { ..plain(), copies: [copied("x", "y", 10), copied("x", "y", 20)] },
    Converter { ..plain(), keeps: ["x"], copies: [copied("x", "x", 10)] },
    Converter { ..plain(), renames: [("x", "y")], copies: [copied("x", "y", 10)] },
    Converter { ..plain(), coarsens: [halved("x", "y")], copies: [copied("x", "y")] },
    Converter {
      ..plain(),
      coarsens: [halved("z", "y")],
      copies: [copied("x", "y", 10), copied("x", "w"), copied("x", "y", 20)],
    },
    Converter { ..plain(), keeps: ["x"], renames: [("x", "y")], copies: [copied("x", "y")] },
  )

  expect check_declarations([converter]) fails :two_fates(Clash { converter: "export", field: "x" })
}

test "a copy only shares a place if all that arrive there are coarsened" {
  converter = each(
    Converter { ..plain(), keeps: ["y"], copies: [copied("x", "y", 10)] },
    Converter { ..plain(), coarsens: [halved("z", "y")], copies: [copied("x", "y")] },
    Converter { ..plain(), copies: [copied("x", "y", 10), copied("z", "y", 10), copied("w", "y")] },
  )

  expect check_declarations([converter]) fails :overwritten(Clash {
    converter: "export",
    field: "y",
  })
}

test "a copy may join a merge, or repeat another rule" {
  check_declarations([
    each(
      Converter { ..plain(), coarsens: [halved("z", "y")], copies: [copied("x", "y", 10)] },
      Converter { ..plain(), renames: [("x", "y")], copies: [copied("x", "y")] },
      Converter { ..plain(), renames: [("x", "y")], copies: [copied("x", "x")] },
      Converter { ..plain(), coarsens: [halved("x", "y")], copies: [copied("x", "y", 50)] },
      Converter { ..plain(), keeps: ["x"], copies: [copied("x", "y"), copied("x", "y")] },
      Converter { ..plain(), loses: ["y"], defaults: ["y"], copies: [copied("x", "y")] },
    ),
  ])
}

test "a bad declaration is explained in words" {
  clash = Clash { converter: "export", field: "x" }
  problems: List<BadDeclaration> = [
    :duplicate_name("export"),
    :two_fates(clash),
    :overwritten(clash),
  ]
  expect problems.map(problem => "{problem}") == [
    "two converters are named export",
    "export does two different things with x",
    "export puts several fields in x, and doesn't coarsen them all",
  ]
}

test "a declaration that has one meaning is accepted" {
  check_declarations([
    each(
      Converter { ..plain(), keeps: ["x", "x"], renames: [("x", "x")] },
      Converter { ..plain(), renames: [("x", "y"), ("y", "x")] },
      Converter { ..plain(), coarsens: [halved("first", "name"), halved("last", "name")] },
      Converter { ..plain(), loses: ["x"], defaults: ["x"] },
      Converter { ..plain(), keeps: ["x"], defaults: ["x"] },
      Converter { ..plain(), to: "a" },
    ),
  ])
}
