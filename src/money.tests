test convert {
  100, 0.92, 2                 => 9200
  0.00499999, 1, 2             => 0
  0.00500001, 1, 2             => 1
  1000, 0.006123, 2            => 612
  10, 163.27, 0                => 1633
  10, 0.30755, 3               => 3076

  // Ties go to the even neighbor, on both sides of zero.
  0.005, 1, 2                  => 0
  0.015, 1, 2                  => 2
  0.025, 1, 2                  => 2
  -0.015, 1, 2                 => -2
  -0.025, 1, 2                 => -2
  0.05, 0.5, 2                 => 2

  // Rounding the amount to cents first would make this 0.
  0.004, 150, 0                => 1

  92_000_000_000, 9_000_000, 2 => none
}

test "a refund cancels its payment exactly" (units: u32, rate: Rate) {
  amount = Amount.units(units)
  expect convert(-amount, rate, 2) == convert(amount, rate, 2).map(minor => -minor)
}

test format {
  1250, "USD"  => "12.50"
  -5, "USD"    => "-0.05"
  0, "EUR"     => "0.00"
  -1250, "JPY" => "-1250"
  1250, "KWD"  => "1.250"
}

test "a sum of one amount is converted and written as that amount is" (amount: Amount, rate: Rate) {
  places: messages.Decimals = each(0, 2, 3)
  if convert(amount, rate, places) is some(minor) {
    expect convert_sum(amount.units, rate, places) == i128(minor)
  }

  expect format_sum(amount.units) == amount.text().without_trailing_zeros()
}

test "a sum is converted even if its product with the rate needs more than 128 bits" {
  units = i128(Amount.read("90000000000")?.units else panic("that's an amount")) * 1000
  expect format(convert_sum(units, 1_000_000, 2) else 0, "EUR") == "90000000000000000000.00"
}

test format_sum {
  0               => "0"
  2_500_000       => "0.025"
  -1              => "-0.00000001"
  100_000_000_000 => "1000"
}
