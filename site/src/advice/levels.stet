// When rippling water counts as high.

// Once a level has passed its mark, it counts as high until it's a quarter below it.
pub fn is_high(level: Int, mark: Int, was_high: Bool) -> Bool {
  level > if was_high { mark * 3 / 4 } else { mark }
}
