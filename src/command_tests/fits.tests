// What fits reports. tables.tests has the tables that it refuses.
import server/scenarios { CommandResult, run_command, write_file }
import ../main { printed, refused, with_tool }

const by_sex = """
  income,aid,region,sex
  210,10,north,f
  340,0,south,f
  185,2.5,north,m
  260,7.25,south,m
  305,4,north,f
  150,12,south,m
  220,3,south,f
  """

const too_few_rows =
  "formula: warning: too few rows: a model whose rank is the number of rows fits anything\n"

test "fits sees that two ways to write an interaction fit the same values" with scenarios {
  with_tool(() => {
    write_file("households.csv", by_sex)
    expect run_command("fits 'income ~ region*sex' 'income ~ region + region:sex' households.csv")
      == printed("""
        On this table, the models fit the same values:
          rows                     7
          rank of the first        4 of 4
          rank of the second       4 of 4
          rank of both             4
          redundant in the first   nothing
          redundant in the second  nothing
          only the first fits      nothing
          only the second fits     nothing
        """)
  })
}

test "fits finds a nested model, from standard input and with a baseline" with scenarios {
  with_tool(() => {
    expect run_command(
      "fits 'income ~ aid + region' 'income ~ aid*region' - --baseline region=south",
      input: by_sex,
    )
      == CommandResult {
        exit_code: 1,
        stdout: """
          On this table, the first is nested in the second:
            rows                     7
            rank of the first        3 of 3
            rank of the second       4 of 4
            rank of both             4
            redundant in the first   nothing
            redundant in the second  nothing
            only the first fits      nothing
            only the second fits     aid:region

          """,
      }
  })
}

test "fits lists the redundant columns" with scenarios {
  with_tool(() => {
    input = """
      region,sex
      north,f
      north,m
      south,f
      north,f
      south,f
      """
    expect run_command("fits 'income ~ region*sex' 'income ~ 0 + region + sex' -", input)
      == printed("""
        On this table, the models fit the same values:
          rows                     5
          rank of the first        3 of 4
          rank of the second       3 of 4
          rank of both             3
          redundant in the first   region[south]:sex[m]
          redundant in the second  sex[m]
          only the first fits      nothing
          only the second fits     nothing
        """)
  })
}

test "fits has no tolerance" with scenarios {
  with_tool(() => {
    input = """
      cash,food,total,reported
      0.1,0.2,0.3,0.3
      1,5,6,6
      2.5,1e1,12.5,12.5
      4,0.7,4.7,4.7
      7,3,10,10.000000000000000000000000000001
      """
    expect run_command("fits 'y ~ cash + food + total' 'y ~ cash + reported' -", input)
      == CommandResult {
        exit_code: 1,
        stdout: """
          On this table, neither is nested in the other:
            rows                     5
            rank of the first        3 of 4
            rank of the second       3 of 3
            rank of both             4
            redundant in the first   total
            redundant in the second  nothing
            only the first fits      food, total
            only the second fits     reported

          """,
      }
  })
}

test "fits gives its options to both formulas" with scenarios {
  with_tool(() => {
    input = """
      country,wave,year
      NA,1,2020
      ZA,2,2022
      NA,3,2026
      ZA,1,2020
      NA,2,2022
      ZA,3,2026
      """
    expect run_command(
      "fits 'y ~ country + wave' 'y ~ 0 + year' - --category wave --not-missing country=NA",
      input,
    )
      == CommandResult {
        exit_code: 1,
        stdout: """
          On this table, the second is nested in the first:
            rows                     6
            rank of the first        4 of 4
            rank of the second       1 of 1
            rank of both             4
            redundant in the first   nothing
            redundant in the second  nothing
            only the first fits      1, country, wave
            only the second fits     nothing

          """,
      }
  })
}

test "fits warns of too few rows, and still gives its verdict" with scenarios {
  with_tool(() => {
    input = """
      village,aid,size
      Abu,1,9e399
      Bor,2,1e-400
      Cam,4,5
      """
    expect run_command("fits 'y ~ village' 'y ~ aid + size' -", input) == CommandResult {
      stderr: too_few_rows,
      stdout: """
        On this table, the models fit the same values:
          rows                     3
          rank of the first        3 of 3
          rank of the second       3 of 3
          rank of both             3
          redundant in the first   nothing
          redundant in the second  nothing
          only the first fits      nothing
          only the second fits     nothing

        """,
    }
  })
}

test "fits gives none of the warnings of columns, and has no --explain" with scenarios {
  with_tool(() => {
    input = "a,b\np,x\nq,x\nq,x\n"
    run = run_command("fits '0 + a + b' a -", input)
    expect run.exit_code == 0 and run.stderr == ""
    expect run_command("fits a a - --explain", input).exit_code == 2
  })
}

test "fits refuses formulas with different responses" with scenarios {
  with_tool(() => {
    input = "aid\n1\n2\n4\n"
    expect run_command("fits 'income ~ aid' 'spending ~ aid' -", input)
      == refused("the responses differ: income in the first, spending in the second")
    expect run_command("fits aid 'income ~ aid' -", input)
      == refused("the responses differ: (none) in the first, income in the second")
    expect run_command("fits aid '~ aid' -", input).exit_code == 0
  })
}
