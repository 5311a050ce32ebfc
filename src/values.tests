import ./helpers { Number }

test "a number has digits on both sides of its point" {
  expect is_number(each("0", "007", "-0.50", "17.5%"))
  expect not is_number(each("", "-", "%", "1.", ".5", "1.2.3", "1e3", "--1", "1%%", "+1", "true"))
}

test "numbers are compared by amount, with no rounding" {
  expect compare("true", "1") is none
  expect compare("9", "10") == -1
  expect compare("-10", "-9.5") == -1
  expect compare("100", "0100.00") == 0
  expect compare("-0", "0.0") == 0
  expect compare("17.5%", "0.175") == 0
  expect compare("9007199254740993", "9007199254740992") == 1
  expect compare("1", "1." + "0".repeat(200_000) + "1") == -1
  expect compare("9".repeat(200_000), "1" + "0".repeat(200_000)) == -1
}

test "how a number is written makes no difference to its order" (a: Number, b: Number) {
  expect compare("{a}", "{b}") == (a.thousandths() - b.thousandths()).sign()
  respelled = Number { ..b, is_negative: a.is_negative, whole: a.whole, fraction: a.fraction }
  expect compare("{a}", "{respelled}") == 0
}

expect quoted(`the "A\B" Act`) == `"the \"A\\B\" Act"`

test "unquoting undoes quoting" (text: Text) {
  given = each(text, `\\"\"\`)
  expect unquoted(quoted(given)) == given
}
