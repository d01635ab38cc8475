fn after(seconds: Int) -> Season { Season(seconds * steps_per_second) }

test "the days and the years go by" {
  expect [0, 59, 61, 239, 241].map(seconds => (after(seconds).year, after(seconds).day()))
    == [(1, 1), (1, 1), (1, 2), (1, 4), (2, 1)]
  expect not after(217).is_over() and after(219).is_over() and not after(241).is_over()
}

test "the ice comes in runs, which are heavier in later years, and stops before the spring ends" {
  expect after(76).floes_per_second() > 3 * after(41).floes_per_second()
  expect after(240 + 76).floes_per_second() > after(76).floes_per_second()
  expect after(200).floes_per_second() < 0.01
}

test "each of the first five springs brings more ice and water, and the sixth is like the fifth" {
  seasons = List.filled_by(6, year => after(240 * year + 76))
  for year in 1..5 {
    expect seasons[year].inflow() > seasons[year - 1].inflow()
    expect seasons[year].floes_per_second() > seasons[year - 1].floes_per_second()
  }

  expect seasons[5].inflow() == seasons[4].inflow()
  expect seasons[5].floes_per_second() == seasons[4].floes_per_second()
}
