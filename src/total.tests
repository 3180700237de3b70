fn outcome_of(low: Amount, high: Amount, is_complete: Bool) -> Outcome {
  Total { low, high }.outcome(100, is_complete)
}

expect outcome_of(100, 120, each(false, true)) == :met
expect outcome_of(99.99, 500, each(false, true)) == :undecided
expect outcome_of(80, 100, true) == :undecided
expect outcome_of(80, 99.99, true) == :missed
expect outcome_of(80, 99.99, false) == :undecided
