// The commands that need no table: expand, compare and compact.
import server/scenarios { CommandResult, run_command }
import ../main { printed, refused, with_tool }

test "expand explains the spec's example" with scenarios {
  with_tool(() => {
    expect run_command("expand 'income ~ (aid + region)^2 - region'") == printed("""
      income ~ 1 + aid + aid:region

      income is explained by 3 terms:
        1           the intercept, a constant for every row
        aid         aid alone
        aid:region  aid and region combined: the effect of one depends on the other

      From left to right:
        + 1 (implied)       adds 1
        + (aid + region)^2  adds aid, region, aid:region
        - region            removes region
      """)
  })
}

test "expand points out what has no effect" with scenarios {
  with_tool(() => {
    expect run_command("expand '0 - b + a + a^2 - a*b'") == printed("""
      ~ 0

      The response is explained by no terms.

      From left to right:
        + 1 (implied)  adds 1
        - 1            removes 1
        - b            removes nothing (not there: b)
        + a            adds a
        + a^2          adds nothing (already there: a)
        - a*b          removes a (not there: b, a:b)

      Note: ^ combines different terms, so x^2 is just x. To square x, give its square a column.
      """)
  })
}

test "expand shows a stray name and a lost square in its steps, with no warning" with scenarios {
  formula = "income ~ 0 + (aid + region + sex)^2 - sex:region + aid^2 - wave"
  with_tool(() => {
    expect run_command("expand '{formula}'") == printed("""
      income ~ 0 + aid + region + sex + aid:region + aid:sex

      income is explained by 5 terms:
        aid         aid alone
        region      region alone
        sex         sex alone
        aid:region  aid and region combined: the effect of one depends on the other
        aid:sex     aid and sex combined: the effect of one depends on the other

      From left to right:
        + 1 (implied)             adds 1
        - 1                       removes 1
        + (aid + region + sex)^2  adds aid, region, sex, aid:region, aid:sex, region:sex
        - sex:region              removes region:sex
        + aid^2                   adds nothing (already there: aid)
        - wave                    removes nothing (not there: wave)

      Note: ^ combines different terms, so x^2 is just x. To square x, give its square a column.
      """)
  })
}

test "expand has no note for a name that's repeated without a ^" with scenarios {
  with_tool(() => {
    expect run_command("expand aid:region:aid") == printed("""
      ~ 1 + aid:region

      The response is explained by 2 terms:
        1           the intercept, a constant for every row
        aid:region  aid and region combined: the effect of one depends on the other

      From left to right:
        + 1 (implied)     adds 1
        + aid:region:aid  adds aid:region
      """)
  })
}

test "compare sees through how a model is written" with scenarios {
  with_tool(() => {
    expect run_command("compare 'y ~ (b + a)^2 - b' 'y ~ b:a + a + 1'")
      == printed("The models are the same:\n  y ~ 1 + a + a:b")
  })
}

test "compare lists the differences, and exits with 1" with scenarios {
  with_tool(() => {
    expect run_command("compare 'y ~ a*b' 'y ~ 0 + a + c'") == CommandResult {
      exit_code: 1,
      stdout: """
        The models are different:
          only in the first   1, b, a:b
          only in the second  c
          in both             a

        """,
    }

    expect run_command("compare 'y ~ a' a") == CommandResult {
      exit_code: 1,
      stdout: """
        The models are different:
          responses           y in the first, (none) in the second
          only in the first   nothing
          only in the second  nothing
          in both             1, a

        """,
    }

    expect run_command("compare a 'a +'").exit_code == 2
  })
}

test "compare lists different responses along with different terms" with scenarios {
  with_tool(() => {
    expect run_command("compare 'income ~ aid*region' '`net income` ~ 0 + region:aid + aid + sex'")
      == CommandResult {
        exit_code: 1,
        stdout: """
          The models are different:
            responses           income in the first, `net income` in the second
            only in the first   1, region
            only in the second  sex
            in both             aid, aid:region

          """,
      }
  })
}

test "compact prints just the formula" with scenarios {
  with_tool(() => {
    expect run_command("compact 'income ~ (aid + region)^2 - region'")
      == printed("income ~ aid + aid:region")
    expect run_command("compact '`hh size` + a + a:`hh size`'") == printed("~ a*`hh size`")
  })
}

test "a bad formula is refused" with scenarios {
  with_tool(() => {
    expect run_command("expand 'año ~ a + * b'")
      == refused("expected a variable or (\n  año ~ a + * b\n            ^")
    expect run_command("expand 'y ~ a +\n\tb c +\nd'")
      == refused("expected +, -, *, : or ^\n   b c +\n     ^")
    expect run_command("expand 'y ~ y'") == refused("y is the response, so it can't be in a term")
    expect run_command("expand '{"(".repeat(501)}'")
      == refused("parentheses are nested more than 500 deep")
    expect run_command("expand").exit_code == 2
  })
}

test "a function in a formula is refused" with scenarios {
  with_tool(() => {
    expect run_command("compact 'income ~ region + log(aid)'") == refused("""
      expected an operator. Functions such as log(x) aren't supported
        income ~ region + log(aid)
                             ^
      """)
  })
}
