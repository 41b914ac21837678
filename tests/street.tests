import contact { assess }
import random
import ./compare { contacts_match }
import ./scenarios { Scenario }

test "a crowded street matches the plain version on every path" {
  var rng = random.new(each(1, 2))
  (objects, candidates) = (tracks(edit rng, 500), paths(edit rng, 8))
  report = assess(shuttle, objects, candidates, plans, settings)
  expect report.paths.any(path => path.contacts.size > 16)
  for p, path in candidates {
    expect contacts_match(
      Scenario { shuttle, tracks: objects, path, settings },
      report.paths[p].contacts,
    )
  }
}
