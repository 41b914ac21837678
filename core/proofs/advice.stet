// The lemmas that show that comparing two lists of strike speeds compares the plans by the rule.

part of advice

proof fn lists_compare_as_speeds(a: Outcome, b: Outcome, ours: [F64], theirs: [F64]) {
  require identical(ours, ranked_speeds(a)), identical(theirs, ranked_speeds(b))
  claim strikes_slower(a, b) == (ours < theirs)
  claim if a.strike_speed() < b.strike_speed() { ours < theirs }

  the_greatest_is_first(a)
  the_greatest_is_first(b)
}

proof fn the_greatest_is_first(outcome: Outcome) {
  claim every speed in ranked_speeds(outcome) { speed > 0.0 }
  claim (ranked_speeds(outcome).get(0) else 0.0) == outcome.strike_speed()
}
