// Why a search ended without a solution. None of these shows that no solution exists elsewhere.
pub type Reason =
  // No step improves the balance, as at the bottom of a hollow. Try another guess.
  | dead_end
  // The way downhill leads to points that the function rejects.
  | blocked
  // There are signs of a solution within 0.1% of the unknowns' sizes, but no point that was tried
  // there balances. The tolerances are finer than the function's rounding or noise, or it jumps.
  | precision_limit
  // There's still a way downhill, but progress has all but stopped, as in a long, narrow valley.
  | stalled
  // The limit on calls was reached. Solving again from the best point carries on from there.
  | out_of_evaluations
  // The way downhill leads across a bound, and no step within the bounds improves the balance.
  | at_bound

Reason is Shown {
  fn text(self) -> Text {
    match self {
      :dead_end => "no step improves the balance"
      :blocked => "the way downhill leads to points that the function rejects"
      :precision_limit => "the function isn't precise enough here to meet the tolerances"
      :stalled => "progress has all but stopped"
      :out_of_evaluations => "the limit on calls of the function was reached"
      :at_bound => "the way downhill leads across a bound"
    }
  }
}
