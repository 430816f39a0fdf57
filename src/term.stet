// One term of a model: a set of variables. The term with no variables is the intercept.

pub type Term { pub readonly variables: List<Text> }
  // Each set of variables has just one spelling, so `==` ignores the order they were written in.
  claim is_ascending(@variables)

pub spec fn is_ascending(names: [Text]) -> Bool {
  every i in 0..names.size {
    every j in i + 1..names.size { names[i] < names[j] }
  }
}

pub fn Term.intercept() -> Term {
  claim result.variables.is_empty()

  Term { variables: [] }
}

// Returns the term that combines these variables, in any order and with any repeats.
pub fn Term.of(take names: List<Text>) -> Term {
  claim every name: Text { result.variables.has(name) == (old names).has(name) }

  names.sort()
  names.dedup()
  Term { variables: names }
}

pub fn Term.degree(self) -> Size { @variables.size }

pub fn Term.is_intercept(self) -> Bool { @variables.is_empty() }

// Whether this term has just the variables that `a` or `b` has.
pub spec fn Term.joins(self, a: Term, b: Term) -> Bool {
  every name: Text {
    @variables.has(name) == (a.variables.has(name) or b.variables.has(name))
  }
}

pub fn Term.combined(self, other: Term) -> Term {
  claim result.joins(self, other)
  claim every term: Term {
    if term.joins(self, other) { term == result }
  } by {
    same_variables_same_term(term, result)
  }

  Term.of(@variables + other.variables)
}

// Returns the simpler term that is left when `variable` is taken out.
pub fn Term.without(self, variable: Text) -> Term {
  claim every name: Text {
    result.variables.has(name) == (@variables.has(name) and name != variable)
  }

  Term { variables: @variables.filter(name => name != variable) }
}

// Returns the term of the variables that both have.
pub fn Term.shared_with(self, other: Term) -> Term {
  Term { variables: @variables.filter(name => other.variables.has(name)) }
}

// Returns what has to be combined with `factor` to give this term, if it has all of its variables.
pub fn Term.divided_by(self, factor: Term) -> Term? {
  if not factor.variables.all(name => @variables.has(name)) { return none }
  Term { variables: @variables.filter(name => not factor.variables.has(name)) }
}

// Terms with the same variables are equal, however they were built.
pub proof fn same_variables_same_term(a: Term, b: Term) {
  require every name: Text { a.variables.has(name) == b.variables.has(name) }
  claim a == b
}

pub proof fn order_is_ignored(a: Term, b: Term) { claim a.combined(b) == b.combined(a) }
