// Reads a formula.
//
//     formula     = [[name] "~"] sum
//     sum         = ["+" | "-"] step {("+" | "-") step}
//     step        = "0" | "1" | cross          The numbers can't be inside parentheses.
//     cross       = combination {"*" combination}
//     combination = power {":" power}
//     power       = (name | "(" sum ")") ["^" digits]
import scan { Scanner }
import unicode
import ./algebra { Sign }
import ./syntax { Expression, Formula, Step }

// This is far beyond any real formula, and keeps the recursion within the stack.
pub const max_nesting = 500

const misplaced_number = "only 1 and 0 can be terms, each by itself and outside any parentheses"

// Fails with TooDeep if parentheses are nested more than `max_nesting` deep.
pub fn parse(text: Str) -> Formula {
  var input = scan.new(text)
  response = parse_response(edit input)
  steps = parse_sum(edit input, is_outermost: true)
  if next_byte(edit input) is some(byte) { fail input.error(complaint_after_term(byte)) }

  Formula { response, steps }
}

table complaint_after_term(byte: u8) -> Str {
  ')'        => "this ) closes nothing"
  '~'        => "there can only be one ~, with at most one variable before it"
  '^'        => "a power of a power needs parentheses"
  '('        => "expected an operator. Functions such as log(x) aren't supported"
  '/' or '%' => "nesting isn't supported. Write a + a:b for b within a"
  else       => "expected +, -, *, : or ^"
}

fn parse_response(edit input: Scanner) -> Text? {
  var ahead = copy input
  name = parse_name(edit ahead)
  if not eat_symbol(edit ahead, "~") { return none }

  input = ahead
  name
}

fn parse_sum(edit input: Scanner, is_outermost: Bool) -> List<Step> {
  max_depth max_nesting + 1

  var steps = List<Step>(), sign = parse_sign(edit input) else Sign.add
  loop {
    if is_outermost and is_at_number(edit input) {
      steps.push(parse_intercept(edit input, sign))
    } else {
      steps.push(Step { sign, operand: parse_cross(edit input) })
    }

    sign = parse_sign(edit input) else return steps
  }
}

fn parse_sign(edit input: Scanner) -> Sign? {
  if eat_symbol(edit input, "+") {
    :add
  } else if eat_symbol(edit input, "-") {
    :remove
  } else {
    none
  }
}

fn is_at_number(edit input: Scanner) -> Bool {
  next_byte(edit input) is some(byte) and byte.is_digit()
}

fn parse_intercept(edit input: Scanner, sign: Sign) -> Step {
  start = input.offset()
  word = input.eat_chars_while(c => syntax.continues_name(c))
  if not word.bytes.all(byte => byte.is_digit() or byte == '.') {
    fail input.error_at(start, "a name that starts with a digit needs backticks around it")
  }

  if (word != "0" and word != "1") or next_byte(edit input) is some('*' | ':' | '^') {
    fail input.error_at(start, misplaced_number)
  }

  Step { sign: if (word == "1") == (sign == :add) { :add } else { :remove }, operand: :intercept }
}

fn parse_cross(edit input: Scanner) -> Expression {
  var operands: List<Expression> = [parse_combination(edit input)]
  while eat_symbol(edit input, "*") { operands.push(parse_combination(edit input)) }
  if operands.size == 1 { operands.remove(0) } else { :cross(operands) }
}

fn parse_combination(edit input: Scanner) -> Expression {
  var operands: List<Expression> = [parse_power(edit input)]
  while eat_symbol(edit input, ":") { operands.push(parse_power(edit input)) }
  if operands.size == 1 { operands.remove(0) } else { :combine(operands) }
}

fn parse_power(edit input: Scanner) -> Expression {
  base = parse_atom(edit input)
  if not eat_symbol(edit input, "^") { return base }

  skip_spaces(edit input)
  start = input.offset()
  word = input.eat_chars_while(c => syntax.continues_name(c))
  if word.to_int() is some(exponent) and exponent >= 1 { return :power(base, exponent) }

  fail input.error_at(start, "expected a whole number from 1 to 2^63 - 1 after ^")
}

fn parse_atom(edit input: Scanner) -> Expression {
  if parse_name(edit input) is some(name) { return :variable(name) }
  if is_at_number(edit input) { fail input.error(misplaced_number) }

  start = input.offset()
  if not input.eat("(") { fail input.error("expected a variable or (") }

  steps = parse_sum(edit input, is_outermost: false)
  next = next_byte(edit input) else fail input.error_at(start, "this ( is never closed")
  if not input.eat(")") { fail input.error(complaint_after_term(next)) }

  if steps is [only] and only.sign == :add { only.operand } else { :sum(steps) }
}

fn parse_name(edit input: Scanner) -> Text? {
  skip_spaces(edit input)
  if input.peek() == '`' { return parse_quoted_name(edit input) }
  if not syntax.starts_name(try input.peek()) { return none }
  syntax.cleaned(input.eat_chars_while(c => syntax.continues_name(c)))
}

fn parse_quoted_name(edit input: Scanner) -> Text {
  start = input.offset()
  _ = input.eat("`")
  written = input.eat_chars_while(c => c != '`')
  if not input.eat("`") { fail input.error_at(start, "this ` is never closed") }

  for (at, c) in unicode.char_indices(written) {
    if c.is_unsafe_to_print() {
      code = Int(c).hex(4).upper_ascii()
      fail input.error_at(start + 1 + at, "a name can't have the hidden character U+{code} in it")
    }
  }

  name = syntax.cleaned(written)
  if name.is_empty() { fail input.error_at(start, "a name can't be empty") }

  // U+1FEF, a Greek accent, composes to a backtick.
  if name.contains("`") {
    fail input.error_at(start, "a name can't have a ` in it, or the accent that looks like one")
  }

  name
}

// The scanner's own tokens skip only ASCII spaces, and a pasted formula may have no-break ones.
fn skip_spaces(edit input: Scanner) { _ = input.eat_chars_while(c => c.is_space()) }

fn next_byte(edit input: Scanner) -> u8? {
  skip_spaces(edit input)
  input.peek_byte()
}

fn eat_symbol(edit input: Scanner, symbol: Str) -> Bool {
  skip_spaces(edit input)
  input.eat(symbol)
}
