test "every load sends out all of its duties" {
  var depot = Depot.new(3)
  fired = match each(0..5) {
    0 => mornings(edit depot, 500)
    1 => one_batch(edit depot, 500)
    2 => late_batch(edit depot, 500)
    3 => backlog(edit depot, 500)
    else => stragglers(edit depot, 500)
  }

  expect fired == 500
}
