test "a gauge never shows nothing to spare while there's still some" {
  expect [431, 1, 0].map(gauge) == ["44 cm to spare", "1 cm to spare", "Water at the doors"]
}
