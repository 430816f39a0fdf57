// Finds what a formula allows, but its writer probably didn't mean.
import ./syntax { Expression, Formula, name_text }

// Returns a message for each slip in any of the formulas, once for each name.
pub fn warnings(formulas: [Formula]) -> List<Text> {
  stray_names(formulas).map(name => "{name_text(name)} is removed but never added")
    + squared_names(formulas).map(name => {
      "{name_text(name)} combined with itself is just {name_text(name)}. "
        + "To square it, give its square a column"
    })
}

// A name is stray if it isn't the response, and its formula has it only within what a `-` removes.
// Returns each just once, in order.
pub fn stray_names(formulas: [Formula]) -> List<Text> {
  var stray = Set<Text>()
  for formula in formulas {
    names = Names.of(formula)
    stray.add_all(names.removed.difference(names.added).filter(name => name != formula.response))
  }

  stray.keys().sorted()
}

fn squared_names(formulas: [Formula]) -> List<Text> {
  var squared = Set<Text>()
  for formula in formulas {
    names = Names.of(formula)
    squared.add_all(names.raised.union(names.repeated))
  }

  squared.keys().sorted()
}

// Whether `^` is applied to a lone name, as in `aid^2`.
pub fn raises_a_name(formula: Formula) -> Bool { not Names.of(formula).raised.is_empty() }

type Names {
  added: Set<Text> = Set(),
  removed: Set<Text> = Set(),
  raised: Set<Text> = Set(),    // alone before a `^`
  repeated: Set<Text> = Set(),  // alone twice in one run of `:` or of `*`
}

fn Names.of(formula: Formula) -> Names {
  var names = Names {}
  names.collect(:sum(formula.steps), is_removed: false)
  names
}

fn Names.collect(edit self, expression: Expression, is_removed: Bool) {
  match expression {
    :intercept => {}
    :variable(name) => if is_removed { @removed.add(name) } else { @added.add(name) }
    :sum(steps) => for step in steps { @collect(step.operand, is_removed or step.sign == :remove) }
    :cross(operands) | :combine(operands) => {
      var alone = Set<Text>()
      for operand in operands {
        if operand is :variable(name) and not alone.add(name) { @repeated.add(name) }
        @collect(operand, is_removed)
      }
    }
    :power(base, _) => {
      if base is :variable(name) { @raised.add(name) }
      @collect(base, is_removed)
    }
  }
}
