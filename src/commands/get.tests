import time
import server/scenarios { CommandResult, read_file, run_command, write_file }
import ../dates { day_text }
import ../main { with_tool }
import ./fixtures { example, printed, refused }

const levies = """
  note = "the \\"old\\" rate from 2020 \\\\ 2021" cite "Note 1"
  income_tax \{
    allowance = 12000.00 from 2020-01-01 enacted 2019-11-05
    allowance = 15000.00 from 2020-04-01 through 2020-09-30 enacted 2020-03-20
    allowance = 12570.00 from 2020-01-01 enacted 2020-11-15 cite "Correction Act 2020"
    bands [ basic \{ threshold = 0; rate = 20.0% } ]
    relief = 300.00 from 2022-02-01 through 2022-02-28 enacted 2021-11-01
  }
  levy from 2020-01-01 enacted 2019-11-05 \{ rate = 1.0% }
  levy = repealed from 2022-01-01 enacted 2021-11-01
  levy from 2023-01-01 enacted 2021-11-01 \{ rate = 2.0% }
  levy = repealed from 2023-01-01 through 2023-03-31 enacted 2021-12-01
  levy = repealed from 2026-01-01 enacted 2021-11-01
  """

fn run_get(source: Str, path: Str, on: Str, known: Str = "2022-06-01") -> CommandResult {
  write_file("g.tax", source)
  outcome = run_command("get g.tax {path} --on {on} --known {known}")
  expect read_file("g.tax") == source
  outcome
}

test "get prints one bare value" with scenarios {
  with_tool(() => {
    expect run_get(levies, "income_tax.allowance", "2020-10-01", "2020-10-01")
      == printed("12000.00")
    expect run_get(levies, "income_tax.bands.basic.rate", "2022-06-01") == printed("20.0%")
    expect run_get(levies, "note", "2022-06-01") == printed(`the "old" rate from 2020 \ 2021`)
    word = each("true", "false", "-007.50%")
    expect run_get("a = {word}", "a", "2022-06-01") == printed(word)
    expect run_get(`a = ""`, "a", "2022-06-01") == printed("")
    expect run_get(`a = "\"é\\\"\\"`, "a", "2022-06-01") == printed(`"é\"\`)
  })
}

test "get's days default to today" with scenarios {
  with_tool(() => {
    today = time.date(Clock.now())
    tomorrow = day_text(today.day_number() + 1)
    write_file(
      "g.tax",
      """
        a = 1 from {today} enacted {today}
        a = 2 from {tomorrow} enacted {today}
        a = 3 from {today} enacted {tomorrow}
        """,
    )
    expect run_command("get g.tax a") == printed("1")
  })
}

test "get tells a value that's yet to come from one that's gone" with scenarios {
  with_tool(() => {
    expect run_get(levies, "levy.rate", "2022-06-01")
      == refused("g.tax: levy.rate has no value on 2022-06-01; it next has one on 2023-04-01")
    expect run_get(levies, "income_tax.relief", "2022-01-31") == refused(
      "g.tax: income_tax.relief has no value on 2022-01-31; it next has one on 2022-02-01"
    )
    expect run_get(levies, "levy.rate", "2026-01-01", "2026-01-01")
      == refused("g.tax: levy.rate has no value on 2026-01-01, nor on any later day")
  })
}

test "get looks ahead as far as the last day there is" with scenarios {
  with_tool(() => {
    hidden = "a = 1; a = repealed from 0000-01-01 enacted 2020-01-01 through"
    expect run_get("{hidden} 9999-12-30", "a", "0000-01-01")
      == refused("g.tax: a has no value on 0000-01-01; it next has one on 9999-12-31")
    on = each("0000-01-01", "9999-12-31")
    expect run_get("{hidden} 9999-12-31", "a", on)
      == refused("g.tax: a has no value on {on}, nor on any later day")
  })
}

test "get doesn't look ahead to what was enacted after its day of knowledge" with scenarios {
  with_tool(() => {
    command = "get g.tax levy.rate --on 2026-01-01 --known"
    before = run_get(levies, "levy.rate", "2026-01-01", "2026-10-31")
    expect run_command("amend g.tax levy '\{ rate = 3% }' --from 2027-01-01 --enacted 2026-11-01")
      == printed("amended levy from 2027-01-01 enacted 2026-11-01")
    expect run_command("{command} 2026-10-31") == before
    expect run_command("{command} 2026-11-01")
      == refused("g.tax: levy.rate has no value on 2026-01-01; it next has one on 2027-01-01")
  })
}

test "get calls a path a section just when show prints one there" with scenarios {
  with_tool(() => {
    path = each("income_tax.bands", "income_tax")
    expect run_get(levies, path, "2022-06-01") == refused("g.tax: {path} is a section, not a value")
    expect run_get(levies, "levy", "2022-06-01")
      == refused("g.tax: levy has no value on 2022-06-01, nor on any later day")

    changing = """
      s \{ a cite "Act" \{ b = repealed from 2021-01-01 enacted 2020-01-01 } }
      s from 2022-01-01 enacted 2020-01-01 \{ a = 1 }
      """
    expect run_get(changing, "s.a", "2020-12-31")
      == refused("g.tax: s.a has no value on 2020-12-31; it next has one on 2022-01-01")
    expect run_get(changing, "s.a", "2021-01-01") == refused("g.tax: s.a is a section, not a value")
  })
}

test "get needs a path, and refuses the paths and files that show does" with scenarios {
  with_tool(() => {
    expect run_get(levies, "income_tax.alowance", "2022-06-01")
      == refused("g.tax: nothing is named income_tax.alowance, as known on 2022-06-01")
    expect run_command("get g.tax").exit_code == 2
    expect run_command("get g.tax note --on 2021-02-29").exit_code == 2

    write_file("syntax.tax", "a = 1\nb")
    write_file("bands.tax", example.replace("40000", "150000"))
    arguments = each(
      "g.tax income_tax.relief --known 2021-10-31",
      "g.tax note.x",
      "g.tax levy.",
      "g.tax ''",
      "syntax.tax a",
      "bands.tax currency",
      "missing.tax a",
    )
    shown = run_command("show {arguments}")
    expect shown.exit_code != 0
    expect run_command("get {arguments}") == shown
  })
}
