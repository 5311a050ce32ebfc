// Has amend record old law, which takes over the amendments that were enacted after it.
import server/scenarios { read_file, run_command, write_file }
import ../main { with_tool }
import ./fixtures { amended_rates, both_rates, printed, refused }

const late_act = "--from 2022-01-01 --enacted 2021-11-01"

test "a section that's recorded late keeps a rate that was enacted after it" with scenarios {
  with_tool(() => {
    write_file("r.tax", amended_rates)
    recorded = run_command("amend r.tax sales_tax {both_rates} {late_act} --cite 'Act 2021'")
    expect run_command("show r.tax --on 2024-06-01 --known 2024-06-01") == printed("""
      # In force on 2024-06-01, as known on 2024-06-01
      sales_tax from 2022-01-01 enacted 2021-11-01 cite "Act 2021" \{
        standard = 0.210 from 2024-01-01 enacted 2023-11-01 cite "Act 2023"
        reduced = 0.08
      }
      """)

    command = "revisions r.tax sales_tax.standard --on 2024-06-01 --from 2021-01-01 --to 2024-06-01"
    expect run_command(command) == printed("""
      2021-11-01 sales_tax.standard: 0.190 -> 0.20 cite "Act 2021"
      2023-11-01 sales_tax.standard: 0.20 -> 0.210 cite "Act 2023"
      """)

    expect recorded.exit_code == 0
    expect recorded.stdout == "amended sales_tax from 2022-01-01 enacted 2021-11-01\n"
    expect recorded.stderr
      == "taxparams: took over sales_tax.standard from 2024-01-01 enacted 2023-11-01\n"
        + "taxparams: warning: this replaces the whole section, with an amendment in it that starts "
        + "or was enacted later: sales_tax.reduced from 2021-06-01 enacted 2022-03-01\n"
  })
}

test "a repeal that's recorded late is refused if later law needs the section" with scenarios {
  with_tool(() => {
    write_file("r.tax", amended_rates)
    expect run_command("amend r.tax sales_tax repealed {late_act}") == refused(
      "r.tax wasn't amended: sales_tax.standard from 2024-01-01 enacted 2023-11-01 can't be taken "
        + "over: sales_tax isn't a permanent section on 2024-01-01, as known on 2023-11-01"
    )
    expect read_file("r.tax") == amended_rates
  })
}

test "a table that's recorded late is refused if a later threshold doesn't fit" with scenarios {
  with_tool(() => {
    source = """
      bands from 2020-01-01 enacted 2019-11-05 [
        basic \{ threshold = 0; rate = 20% }
        higher \{
          threshold = 37500
          threshold = 60000 from 2024-01-01 enacted 2023-11-01
          rate = 40%
        }
      ]
      """
    rows = `basic { threshold = 0; rate = 20% } higher { threshold = 40000; rate = 40% } `
      + `top { threshold = 50000; rate = 45% }`
    write_file("b.tax", source)
    expect run_command("amend b.tax bands '[ {rows} ]' {late_act}") == refused(
      "b.tax wasn't amended: in bands on 2024-01-01, as known on 2023-11-01, "
        + "the threshold of top (50000) isn't above that of higher (60000)\n"
        + "the table takes over bands.higher.threshold from 2024-01-01 enacted 2023-11-01"
    )
    expect read_file("b.tax") == source
  })
}

test "a late table is accepted if some order fits all the bands that it takes over" with scenarios {
  with_tool(() => {
    write_file(
      "t.tax",
      """
        t [
          x from 2020-01-01 through 2020-12-31 enacted 2019-11-01 \{ threshold = 5 }
          y from 2020-01-01 enacted 2019-11-02 \{
            threshold = 6
            threshold = 2 from 2021-01-01 enacted 2019-11-02
          }
        ]
        """,
    )
    table = `[ a { threshold = 3 } from 2022-01-01 enacted 2019-01-01 ]`
    outcome = run_command("amend t.tax t '{table}' --from 2020-01-01 --enacted 2019-01-01")
    expect outcome.stdout == "amended t from 2020-01-01 enacted 2019-01-01\n"
    expect outcome.exit_code == 0 and outcome.stderr.contains("took over t.y")
    expect run_command("show t.tax --on 2022-01-01 --known 2022-01-01") == printed("""
      # In force on 2022-01-01, as known on 2022-01-01
      t from 2020-01-01 enacted 2019-01-01 [
        y from 2020-01-01 enacted 2019-11-02 \{
          threshold = 2 from 2021-01-01 enacted 2019-11-02
        }
        a from 2022-01-01 enacted 2019-01-01 \{
          threshold = 3
        }
      ]
      """)
  })
}
