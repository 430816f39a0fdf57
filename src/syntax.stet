// A formula as it was written, and how to write one out.
import unicode
import ./algebra { Exponent, Sign }
import ./term { Term }

pub data Formula { response: Text?, steps: List<Step> }

// One addition or removal. A written `0` is the removal of the intercept.
pub data Step { sign: Sign, operand: Expression }

pub type Expression =
  | intercept
  | variable(Text)
  | sum(List<Step>)
  | cross(List<Expression>)
  | combine(List<Expression>)
  | power(Expression, Exponent)

pub fn starts_name(c: Char) -> Bool { c == '_' or unicode.is_letter(c) }

pub fn continues_name(c: Char) -> Bool {
  starts_name(c)
    or c == '.'
    or unicode.is_digit(c)
    or unicode.category(c) is :nonspacing_mark | :spacing_mark
}

// Names and levels are compared in this form, whether they're from a formula, a table or an option.
// Otherwise a stray space, or another way of typing an accent, would split one in two.
pub fn cleaned(text: Str) -> Text { unicode.nfc(unicode.trim(text)) }

// Returns a variable's name as a formula spells it, in backticks if it needs them.
pub fn name_text(name: Str) -> Text {
  is_plain = name.chars.first() is some(first)
    and starts_name(first)
    and name.chars.all(c => continues_name(c))
  if is_plain { name } else { "`{name}`" }
}

pub fn term_text(term: Term) -> Text {
  if term.is_intercept() { "1" } else { term.variables.map(name => name_text(name)).join(":") }
}

// Names a term within a sentence, where a 1 would be unclear.
pub fn term_phrase(term: Term) -> Text {
  if term.is_intercept() { "the intercept" } else { term_text(term) }
}

pub fn Formula.text(self) -> Text {
  right_side = if @steps.is_empty() { "1" } else { steps_text(@steps) }
  "{left_side_text(@response)} {right_side}"
}

pub fn left_side_text(response: Text?) -> Text {
  if response is some(name) { "{name_text(name)} ~" } else { "~" }
}

pub fn Step.text(self) -> Text {
  sign = if @sign == :add { "+" } else { "-" }
  "{sign} {@operand.text_inside(:cross)}"
}

fn steps_text(steps: [Step]) -> Text {
  var parts = steps.map(step => step.text())
  if edit parts.first() is some(first) {
    first = if first == "- 1" { "0" } else { first.trim_prefix("+ ") }
  }

  parts.join(" ")
}

// From the loosest to the tightest.
type Binding = sum | cross | combine | power | atom

table binding_of(expression: Expression) -> Binding {
  :sum(_)                    => :sum
  :cross(_)                  => :cross
  :combine(_)                => :combine
  :power(_, _)               => :power
  :intercept or :variable(_) => :atom
}

pub fn Expression.text(self) -> Text {
  match self {
    :intercept => "1"
    :variable(name) => name_text(name)
    :sum(steps) => steps_text(steps)
    :cross(operands) => operands.map(operand => operand.text_inside(:cross)).join("*")
    :combine(operands) => operands.map(operand => operand.text_inside(:combine)).join(":")
    :power(base, exponent) => "{base.text_inside(:atom)}^{exponent}"
  }
}

// Adds parentheses if the expression binds more loosely than its place needs.
fn Expression.text_inside(self, needed: Binding) -> Text {
  if Int(binding_of(self)) < Int(needed) { "({@text()})" } else { @text() }
}
