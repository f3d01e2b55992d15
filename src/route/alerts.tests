test "a shortcut raises one alert, however often it's repeated, and none once it's answered" {
  log = [climbed([1, 9, 8]), climbed([1, 2, 3]), climbed([1, 9, 8], tester_id: "di")]
  expect sample_route().alerted(log) == [[1, 9, 8]]
  expect with_allowed(sample_route(), [1, 9, 8]).alerts(log).is_empty()
}

test "moving a hold ends the methods that used it, and leaves the others" {
  log = [climbed([1, 9, 8]), climbed([1, 3, 8])]
  expect with_moved(sample_route(), 9).alerted(log) == [[3, 8]]
}
