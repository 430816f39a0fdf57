// What columns prints, with and without --explain. tables.tests has the tables that it refuses.
import csv
import server/scenarios { CommandResult, run_command, write_file }
import ../main { printed, survey, warned, with_tool }

const heading_parts: List<Text> = ["", " ", "\u{a0}", "e\u{301}", "1", ":", "(", "-", "~", "="]

// These are in the order that they should be sorted in.
table Town   | cell: Str           | heading: Str {
  nine       | "9"                 | "town[9]"
  long_code  | " 9999999999999999" | "town[9999999999999999]"
  next_code  | "10000000000000001" | "town[10000000000000001]"
  comma      | `"Goma, ""east"""`  | `town[Goma, "east"]`
  namibia    | "NA"                | "town[NA]"
  line_break | "\"a\nb]\""         | "town[a\nb]]]"
}

data Household { town: Town, aid: i128, is_after_blank_line: Bool }
type Households = List<Household> where 1 <= it.size <= 12

test "columns builds the spec's example" with scenarios {
  with_tool(() => {
    expect run_command("columns 'income ~ (aid + region)^2 - region' survey.csv") == printed("""
      (Intercept),aid,aid:region[north],aid:region[south]
      1,10,10,0
      1,0,0,0
      1,2.5,0,0
      """)
  })
}

test "columns takes categories, baselines and standard input" with scenarios {
  with_tool(() => {
    expect run_command(
      "columns wave+region - --category wave --baseline region=south",
      input: survey,
    ) == printed("(Intercept),region[east],region[north],wave[2]\n1,0,1,0\n1,0,0,1\n1,1,0,1")
    expect run_command("columns 0+town -", input: "town\n\"Goma, east\"\n") == CommandResult {
      stdout: "\"town[Goma, east]\"\n1\n",
      stderr: "formula: warning: town has only one level, so its effect can't be estimated\n",
    }
  })
}

test "the smallest of some long codes is the baseline" with scenarios {
  with_tool(() => {
    expect run_command(
      "columns id - --category id",
      input: "id\n10000000000000001\n9999999999999999\n",
    ) == printed("(Intercept),id[10000000000000001]\n1,1\n1,0")
  })
}

test "a heading that ends in a space can be named as it's written" with scenarios {
  with_tool(() => {
    expect run_command("columns '0 + `aid `' -", input: "aid ,wave\n5,1\n") == printed("aid\n5")
  })
}

test "an option takes a name in backticks, which may have an = in it" with scenarios {
  with_tool(() => {
    input = "sex (1=f)\n1\n2\n"
    expect run_command("columns '`sex (1=f)`' - --baseline '`sex (1=f)`=2'", input)
      == printed("(Intercept),`sex (1=f)`[1]\n1,1\n1,0")
    expect run_command("columns '`sex (1=f)`' - --category '`sex (1=f)`'", input)
      == printed("(Intercept),`sex (1=f)`[2]\n1,0\n1,1")
  })
}

test "a heading can be copied into a formula and an option" (picks: [u8; 4]) with scenarios {
  parts = picks.map(pick => heading_parts[pick % heading_parts.size])
  heading = "{parts[..2].join("")}x{parts[2..].join("")}"
  option = each(
    "--category={heading}",
    "--category=`{heading}`",
    "--baseline=`{heading}`=<=5",
    "--not-missing=`{heading}`=<=5",
  )
  with_tool(() => {
    run = run_command("columns '`{heading}`' - '{option}'", input: "{heading}\n7\n<=5\n")
    expect run.stderr == ""
    expect run.stdout.lines()[1..]
      == if option.starts_with("--baseline") { ["1,1", "1,0"] } else { ["1,0", "1,1"] }
  })
}

test "an awkward table's rows all come out, under the right headings" (
  households: Households,
  has_aid: Bool,
  chooses_baseline: Bool,
) with scenarios {
  var input = "aid,unused,town\n"
  for household in households {
    if household.is_after_blank_line { input.add("\n") }
    input.add("{household.aid},,{household.town.cell}\r\n")
  }

  var towns = Town.all.filter(town => households.any(household => household.town == town))
  var option = if towns.has(:namibia) { "--not-missing town=NA" } else { "--category town" }
  if chooses_baseline and towns.find(:namibia) is some(at) {
    towns.insert(0, towns.remove(at))
    option = "--baseline town=NA"
  }

  if has_aid { towns.remove(0) }
  var expected: List<List<Text>> = [towns.map(town => "aid:{town.heading}")]
  if has_aid { expected[0].insert(0, "aid") }
  for household in households {
    var row = towns.map(town => if town == household.town { "{household.aid}" } else { "0" })
    if has_aid { row.insert(0, "{household.aid}") }
    expected.push(row)
  }

  with_tool(() => {
    run = run_command("columns 0+town:aid{if has_aid { "+aid" } else { "" }} - {option}", input)
    expect run.exit_code == 0
    expect csv.rows(run.stdout, ',') == expected
  })
}

test "columns explains why each baseline is kept or omitted" with scenarios {
  with_tool(() => {
    expect run_command("columns 'region + aid:region' survey.csv --explain") == printed("""
      Variables:
        aid     numeric
        region  a category: east (baseline), north, south

      6 columns of 3 rows:
        1           (Intercept)
        region      region[north], region[south]
                    omits the baseline of region, since the intercept is present
        aid:region  aid:region[east], aid:region[north], aid:region[south]
                    keeps the baseline of region, since aid is absent
      """)
  })
}

test "--explain follows the table's options, and warns of an overlap" with scenarios {
  formula = "income ~ 0 + region + wave + aid + aid:region"
  options = "--category wave --baseline region=south --explain"
  with_tool(() => {
    write_file(
      "survey.csv",
      "income,aid,region,wave\n210,10,north,10\n340,0,south,2\n185,2.5,east,2\n260,7.25,south,10\n",
    )
    expect run_command("columns '{formula}' survey.csv {options}") == CommandResult {
      stderr: warned(["the columns of region and wave overlap, so a fit has no unique answer"]),
      stdout: """
        Variables:
          aid     numeric
          region  a category: south (baseline), east, north
          wave    a category: 2 (baseline), 10

        8 columns of 4 rows:
          aid         aid
          region      region[south], region[east], region[north]
                      keeps the baseline of region, since the intercept is absent
          wave        wave[2], wave[10]
                      keeps the baseline of wave, since the intercept is absent
          aid:region  aid:region[east], aid:region[north]
                      omits the baseline of region, since aid is present

        """,
    }
  })
}
