fn reading(holding: F64, moving: F64) -> (Text, Grade) {
  found = Factor.of(holding, moving)
  (found.text(), found.grade())
}

test reading {
  2.8, 7.0          => ("0.40", :failing)
  0.9999999999, 1.0 => ("0.99", :failing)
  1.0, 1.0          => ("1.00", :marginal)
  1.4999999999, 1.0 => ("1.49", :marginal)
  1.5, 1.0          => ("1.50", :safe)
  2.0, 0.02         => ("100.00", :safe)
  100.0000001, 1.0  => (">100", :safe)
  2.0, 0.0          => (">100", :safe)
  2.0, -1.0         => (">100", :safe)
}

test "the arithmetic's own error changes neither a digit nor the grade" {
  error = each(-2e-13, 0.0, 2e-13)
  for count in 1..=10_000 {
    grade: Grade = if count < 100 { :failing } else if count < 150 { :marginal } else { :safe }
    expect reading(F64(count) * 0.07, 7.0 * (1.0 + error))
      == ("{count / 100}.{(count % 100).zero_pad(2)}", grade)
  }
}

expect Factor.of(F64.nan(), 1.0).grade() is :failing
expect Factor.of(1.0, F64.nan()).grade() is :failing
