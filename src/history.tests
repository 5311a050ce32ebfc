import ./helpers
import ./syntax

fn agree(a: Str, b: Str) -> Bool {
  agree_before(syntax.parse(a), syntax.parse(b), helpers.day("2020-06-01"))
}

test "later enactments, their new sections and the layout make no difference" {
  later = "from 2019-01-01 enacted 2020-06-01"
  expect agree(`s { a = 1 }`, "# Moved.\ns \{ a = 1; a = 2 {later}; t \{ b = 3 {later} } }")
}

test "any change to what was known earlier is noticed" {
  expect not agree(
    `s { a = 1 }`,
    each(
      `s { a = 1.0 }`,
      `s { a = 1 cite "A" }`,
      `s { b = 1 }`,
      `s {}`,
      `s { a = 1; a = 2 from 2030-01-01 enacted 2020-05-31 }`,
    ),
  )
}
