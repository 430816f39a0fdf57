// Explains where a model's columns come from, for `--explain`.
import ./dataset { Dataset }
import ./design { Block }
import ./syntax { name_text, term_phrase, term_text }
import ./term { Term }
import ./variable { Variable }
import ./wording

pub fn report(terms: Set<Term>, blocks: [Block], sheet: Dataset) -> Text {
  var sections = List<Text>()
  if not sheet.variables.is_empty() {
    rows = sheet.variables.map((name, variable) => (name_text(name), variable_text(variable)))
    sections.push(wording.section("Variables:", rows))
  }

  var rows = List<(Text, Text)>()
  for block in blocks {
    headings = if block.columns.is_empty() {
      "no columns"
    } else {
      block.headings(sheet).join(", ")
    }

    rows.push((term_text(block.term), headings))
    for name in block.term.variables {
      if sheet.variable(name) is :category(_) {
        rows.push(("", baseline_text(name, block.term, terms, sheet)))
      }
    }
  }

  width = design.column_count(blocks).with_noun("column", "columns")
  sections.push(wording.section("{width} of {sheet.row_count.with_noun("row", "rows")}:", rows))
  sections.join("\n")
}

fn variable_text(variable: Variable) -> Text {
  :category(category) = variable else return "numeric"
  levels = ["{category.levels[0]} (baseline)"] + category.levels[1..].map(level => level)
  "a category: {levels.join(", ")}"
}

fn baseline_text(name: Text, term: Term, terms: Set<Term>, sheet: Dataset) -> Text {
  simpler = term_phrase(term.without(name))
  if design.keeps_baseline(name, term, terms, sheet) {
    "keeps the baseline of {name_text(name)}, since {simpler} is absent"
  } else {
    "omits the baseline of {name_text(name)}, since {simpler} is present"
  }
}
