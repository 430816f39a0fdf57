// Finds what a formula allows, but its writer probably didn't mean.
import ./syntax { Expression, Formula, name_text }

// Returns a message for each slip in any of the formulas.
pub fn warnings(formulas: [Formula]) -> List<Text> {
  stray_names(formulas).map(name => "{name_text(name)} is removed but never added")
}

// A name is stray if it isn't the response, and its formula has it only within what a `-` removes.
// Returns each just once, in order.
pub fn stray_names(formulas: [Formula]) -> List<Text> {
  var stray = Set<Text>()
  for formula in formulas {
    var names = Names {}
    names.collect(:sum(formula.steps), is_removed: false)
    stray.add_all(names.removed.difference(names.added).filter(name => name != formula.response))
  }

  stray.keys().sorted()
}

type Names { added: Set<Text> = Set(), removed: Set<Text> = Set() }

fn Names.collect(edit self, expression: Expression, is_removed: Bool) {
  match expression {
    :intercept => {}
    :variable(name) => if is_removed { @removed.add(name) } else { @added.add(name) }
    :sum(steps) => for step in steps { @collect(step.operand, is_removed or step.sign == :remove) }
    :cross(operands) | :combine(operands) => for operand in operands {
      @collect(operand, is_removed)
    }
    :power(base, _) => @collect(base, is_removed)
  }
}
