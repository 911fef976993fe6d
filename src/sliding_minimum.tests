type Width = Int where 1 <= it <= 8
type Small = Int where -4 <= it <= 4  // so that ties are common

test "each answer is the least of the last few values" (width: Width, values: List<Small>) {
  var window = SlidingMinimum.new(width)
  for i, value in values {
    expect window.add(value) == values[..i + 1].last_items(width).min()
  }
}
