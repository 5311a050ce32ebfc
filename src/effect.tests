import ./syntax

const lasting = `a = 2.50 from 2021-01-01 enacted 2020-12-01 cite "A"`
const passing = "a = 2.50 from 2021-01-01 through 2021-12-31 enacted 2020-12-01"

fn has_placed(source: Str, entry: Str) -> Bool {
  is_placed(syntax.parse(source), ["s", "a"], syntax.parse(entry)[0].versions[0])
}

test "an amendment that's missing or miswritten is noticed" {
  expect has_placed("s \{ {lasting} }", lasting)
  wrong = each(
    "",
    lasting.replace("2.50", "2.5"),
    lasting.replace("A", "B"),
    lasting.replace("12-01", "12-02"),
  )
  expect not has_placed("s \{ a = 1 {wrong} }", lasting)
}

test "an amendment in a section that has been replaced is noticed" {
  expect not has_placed("s \{ {lasting} } s from 2020-01-01 enacted 2020-01-01 \{ a = 1 }", lasting)
}

test "a permanent amendment that would expire with its section is noticed" {
  cover = "from 2021-01-01 through 2021-01-31 enacted 2020-01-01"
  expect has_placed("s \{ {lasting} } s {cover} \{ a = 1 }", lasting)
  expect not has_placed("s \{ a = 1 } s {cover} \{ {lasting} }", lasting)
}

test "a temporary amendment that would stop early is noticed" {
  last_day = "from 2021-12-31 enacted 2020-12-01"
  expect has_placed("s \{ {passing} } s {last_day} \{ {passing} }", passing)
  expect not has_placed("s \{ {passing} } s {last_day} \{ a = 1 }", passing)
}
