import system { FakeLog, FakeStdout }

test "each contact takes the route that suits it" {
  var stdout = FakeStdout.new()
  code = with Console = edit stdout, Log = FakeLog.new() { main() }
  expect code == 0
  expect stdout.out.utf8_lossy() == """
    Route: quick export
      name: kept
      email: kept
      notes: only a default in the result
      Result: name=Ann, email=ann@example.com, notes=(none)
    Route: write vCard, then read vCard
      name: kept
      notes: kept
      birthday: coarsened to birth_year, losing 60%
      Result: name=Bo, notes=vegan, birth_year=1990
    Route: quick export
      email: kept
      notes: lost at step 1
      notes: only a default in the result
      Result: email=cy@example.com, notes=(none)

    """
}
