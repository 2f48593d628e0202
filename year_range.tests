test "any years from 0 to 9999 make a range, even just one" {
  (first, last) = each((2020, 2030), (0, 9999), (0, 0), (9999, 9999))
  expect "{YearRange(first, last)}" == "{first} to {last}"
}

test "other years, or a first after the last, are refused" {
  (first, last) =
    each((2030, 2020), (9990, 10000), (-1, 20), (2021, 2020), (Int.min_value(), Int.max_value()))
  expect YearRange(first, last) fails InvalidYearRange { .. }
}

test "a refusal says what was wrong" {
  message = "{YearRange(2030, 2020)}" catch refusal { "{refusal}" }
  expect message == "2030 to 2020 isn't a range of years within 0 to 9999"
}
