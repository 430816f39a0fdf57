// What the user's options say about a table's columns.
import ./syntax { cleaned }
import ./table_meaning { are_gathered_from }
import ./table_problem { Problem }

// The options as they were written. Each pair is a column's name and one of its levels.
pub data Choices {
  categories: List<Text> = [],
  baselines: List<(Text, Text)> = [],
  not_missing: List<(Text, Text)> = [],
}

// All that they say about one column. Any option that names a column makes it a category.
pub data Choice {
  baseline: Text? = none,
  levels: Set<Text> = Set(),  // those that are named outright, and so don't mean missing
}

// Returns the choice for each column that's named. Its name and its levels are cleaned.
pub fn Choices.by_column(self) -> Map<Text, Choice> {
  claim if succeeds { are_gathered_from(result, self) }

  var chosen = Map<Text, Choice>()
  for at, name in @categories {
    invariant are_gathered_from(chosen, Choices { categories: @categories[..at] })

    chosen[cleaned(name)] = Choice {}
  }

  for at, (name, level) in @baselines {
    invariant are_gathered_from(chosen, Choices {
      categories: @categories,
      baselines: @baselines[..at],
    })

    edit choice = chosen.get_or_insert(cleaned(name), Choice {})
    if choice.baseline is not none { fail Problem.two_baselines(name) }
    choice.baseline = cleaned(level)
    choice.levels.add(cleaned(level))
  }

  for at, (name, level) in @not_missing {
    invariant are_gathered_from(chosen, Choices { ..self, not_missing: @not_missing[..at] })

    chosen.get_or_insert(cleaned(name), Choice {}).levels.add(cleaned(level))
  }

  chosen
}
