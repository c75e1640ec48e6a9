// These were worked out in 50-digit arithmetic.
const limits: List<(Size, F64)> = [
  (3, 1.154304851344),
  (4, 1.48125),
  (5, 1.7150373123434),
  (7, 2.0199685076796),
  (10, 2.2899540844796),
  (20, 2.7082456458058),
  (50, 3.128247334331),
  (201, 3.6070225060332),
  (202, 3.6085110827384),
  (1001, 4.0402245656193),
  (100_000, 5.0260079504053),
  (10_000_000, 5.8471672934954),
  (1_000_000_000, 6.5709357780072),
  (1_000_000_000_000, 7.5319189304565),
  (1 << 48, 8.2362882297436),
]

test "the limit matches a table, up to the longest list that there can be" {
  (count, expected) = each(limits)
  expect limit(count).is_near(expected, 1e-12)
}
