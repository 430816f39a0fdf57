// What columns --drop-redundant leaves out. tables.tests has the tables that it refuses.
import server/scenarios { CommandResult, run_command, write_file }
import ../main { printed, refused, warned, with_tool }

fn left_out(headings: Str, lines: Str) -> CommandResult {
  CommandResult { ..printed(lines), stderr: "formula: left out: {headings}\n" }
}

test "--drop-redundant leaves out a combination that never occurs" with scenarios {
  with_tool(() => {
    write_file(
      "survey.csv",
      """
        income,region,sex
        210,north,f
        185,north,m
        340,south,f
        305,north,f
        220,south,f
        """,
    )
    expect run_command("columns 'income ~ region*sex' survey.csv --drop-redundant") == left_out(
      "region[south]:sex[m]",
      """
        (Intercept),region[south],sex[m]
        1,0,0
        1,0,1
        1,1,0
        1,0,0
        1,1,0
        """,
    )
  })
}

test "--drop-redundant says nothing if no column is redundant" with scenarios {
  with_tool(() => {
    input = "aid,region\n10,north\n0,south\n2.5,north\n7.25,south\n4,north\n"
    expect run_command("columns 'y ~ aid*region' - --drop-redundant", input) == printed("""
      (Intercept),aid,region[south],aid:region[south]
      1,10,0,0
      1,0,1,0
      1,2.5,0,0
      1,7.25,1,7.25
      1,4,0,0
      """)
  })
}

test "--drop-redundant has no tolerance" with scenarios {
  with_tool(() => {
    input = """
      cash,food,total,written
      0.1,0.2,0.3,0.3
      1,5,6,6
      2.5,1e1,12.5,12.5
      4,0.7,4.7,4.7
      7,3,10,10.000000000000000000000000000001
      """
    expect run_command("columns 'y ~ cash + food + total + written' - --drop-redundant", input)
      == left_out(
        "total",
        """
          (Intercept),cash,food,written
          1,0.1,0.2,0.3
          1,1,5,6
          1,2.5,10,12.5
          1,4,0.7,4.7
          1,7,3,10.000000000000000000000000000001
          """,
      )
  })
}

test "--drop-redundant isn't misled by a difference that's a multiple of a prime" with scenarios {
  input = "paid,planned,total\n1,1,2\n2,2147483649,2147483651\n3,3,6\n"
  with_tool(() => {
    expect run_command("columns 'y ~ 0 + paid + planned + total' - --drop-redundant", input)
      == left_out("total", "paid,planned\n1,1\n2,2147483649\n3,3")
  })
}

test "--drop-redundant works with the table's options" with scenarios {
  with_tool(() => {
    input = """
      camp,country,rain,size
      1,NA,30,4
      2,NA,45,6
      10,ZA,80,3
      1,NA,30,5
      2,NA,45,2
      10,ZA,80,7
      """
    options = "--drop-redundant --category camp --not-missing country=NA --baseline country=ZA"
    expect run_command("columns 'y ~ camp + country + rain + size' - {options}", input) == left_out(
      "country[NA], rain",
      """
        (Intercept),camp[2],camp[10],size
        1,0,0,4
        1,1,0,6
        1,0,1,3
        1,0,0,5
        1,1,0,2
        1,0,1,7
        """,
    )
  })
}

test "--drop-redundant keeps a baseline that no simpler term covers, and says so" with scenarios {
  command = "columns 'y ~ 0 + aid:region' - --drop-redundant"
  input = "aid,region\n0,east\n0,north\n4,south\n"
  with_tool(() => {
    expect run_command(command, input) == CommandResult {
      stdout: "aid:region[east],aid:region[south]\n0,0\n0,0\n0,4\n",
      stderr: "formula: warning: redundant, but kept as a baseline that no simpler term covers: "
        + "aid:region[east]\nformula: left out: aid:region[north]\n",
    }

    expect run_command("{command} --baseline region=south", input)
      == left_out("aid:region[east], aid:region[north]", "aid:region[south]\n0\n0\n4")
  })
}

test "--drop-redundant quotes a heading that has a comma" with scenarios {
  input = "aid,region\n0,east\n0,north\n4.50,\"south, coast\"\n"
  with_tool(() => {
    expect run_command("columns 'y ~ 0 + aid:region' - --drop-redundant", input) == CommandResult {
      stdout: "aid:region[east],\"aid:region[south, coast]\"\n0,0\n0,0\n0,4.5\n",
      stderr: warned([
        "redundant, but kept as a baseline that no simpler term covers: aid:region[east]",
      ]) + "formula: left out: aid:region[north]\n",
    }
  })
}

test "--drop-redundant doesn't warn of an overlap that it has removed" with scenarios {
  with_tool(() => {
    input = "region,sex\nnorth,f\nnorth,m\nsouth,f\nsouth,m\nnorth,f\n"
    expect run_command("columns 'y ~ 0 + region + sex' - --drop-redundant", input)
      == left_out("sex[m]", "region[north],region[south],sex[f]\n1,0,1\n1,0,0\n0,1,1\n0,1,0\n1,0,1")
  })
}

test "--drop-redundant still warns of a category with one level" with scenarios {
  with_tool(() => {
    expect run_command("columns a+x - --drop-redundant", input: "a,x\np,2\np,2\n")
      == CommandResult {
        stdout: "(Intercept)\n1\n1\n",
        stderr: """
          formula: warning: a has only one level, so its effect can't be estimated
          formula: left out: x

          """,
      }
  })
}

test "--drop-redundant lists what's left out on one line, as fits lists it" with scenarios {
  input = "a,b\np,p\nq,\"x{each("\n", "\t", "\u{1b}[31m", ", ]")}y\"\np,p\n"
  with_tool(() => {
    (_, listed) = run_command("fits a+b a -", input).stdout.lines()[5].cut_text("first   ")
    expect run_command("columns a+b - --drop-redundant", input)
      == left_out(listed else panic("fits lists them"), "(Intercept),a[q]\n1,0\n1,1\n1,0")
  })
}

test "--drop-redundant refuses a model with no column left" with scenarios {
  with_tool(() => {
    expect run_command("columns 'y ~ 0 + aid' - --drop-redundant", input: "aid\n0\n0.00\n0\n")
      == refused("the model has no columns left, since each is all zeros")
  })
}

test "--drop-redundant doesn't go with --explain" with scenarios {
  with_tool(() => {
    expect run_command("columns 'y ~ aid' - --drop-redundant --explain", input: "aid\n1\n2\n4\n")
      == refused("--drop-redundant can't be used with --explain")
  })
}

test "no other command takes --drop-redundant" with scenarios {
  command = each("expand aid", "compact aid", "compare aid aid", "fits aid aid survey.csv")
  with_tool(() => {
    run = run_command("{command} --drop-redundant")
    expect run.exit_code == 2 and run.stdout == "" and run.stderr.contains("--drop-redundant")
  })
}
