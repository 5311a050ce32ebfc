import ./helpers { as_of, permanent, temporary }

fn chosen(history: [Dates], at: AsOf) -> Size? {
  in_force(history.map(each => Version { dates: each, citation: none, body: :value("1") }), at)
}

test "a version waits for its first day and for its enactment" {
  history = [permanent("2020-01-01", "2020-03-01")]
  expect chosen(history, as_of("2019-12-31")) is none
  expect chosen(history, as_of("2020-01-01", "2020-02-29")) is none
  expect chosen(history, as_of("2020-01-01", "2020-03-01")) == 0
}

test "an undated version holds from the first day to the last" {
  expect chosen([dates.undated], as_of("0000-01-01", "0000-01-01")) == 0
  expect chosen([dates.undated], as_of("9999-12-31")) == 0
}

test "the latest permanent version to start wins, and then the latest to be enacted" {
  history = [
    permanent("2022-01-01", "2019-06-01"),
    permanent("2021-01-01", "2020-06-01"),
    permanent("2022-01-01", "2023-06-01"),
  ]
  expect chosen(history, as_of("2021-12-31")) == 1
  expect chosen(history, as_of("2022-01-01", "2023-05-31")) == 0
  expect chosen(history, as_of("2022-01-01", "2023-06-01")) == 2
}

test "the underlying value may change beneath a temporary one, and then returns" {
  history = [
    dates.undated,
    temporary("2020-04-01", "2020-09-30", "2020-03-01"),
    permanent("2020-06-01", "2020-05-01"),
  ]
  expect chosen(history, as_of("2020-03-31")) == 0
  expect chosen(history, as_of("2020-09-30")) == 1
  expect chosen(history, as_of("2020-10-01")) == 2
  expect chosen(history, as_of("2020-10-01", "2020-04-30")) == 0
}

test "of two temporary versions, the later enactment wins while it lasts" {
  history = [
    temporary("2020-04-01", "2020-09-30", "2020-03-01"),
    temporary("2020-01-01", "2020-05-31", "2020-03-02"),
  ]
  expect chosen(history, as_of("2020-05-31")) == 1
  expect chosen(history, as_of("2020-06-01")) == 0
  expect chosen(history, as_of("2020-10-01")) is none
}
