// Finds, exactly, which columns of whole numbers are weighted sums of those before them.
// Elimination modulo a prime shows that its pivots aren't, once each other column is shown exactly
// to be one. Unlike a Span, it works out no long weights for the columns that turn out to be
// independent.
import big { Integer }
import ./echelon { Echelon, Primes }
import ./lifting { Remainders }
import ./sparse { Row }

pub fn redundancies(take rows: List<Row>, width: Size) -> List<Bool> {
  rows.sort_by_int(row => row.size)

  // A prime misleads only if it divides a certain determinant, so few of them can.
  var primes = Primes.new()
  loop {
    found = Echelon.of(rows, width, primes.next())
    is_pivot = found.pivots()
    others = List.filled_by(width, column => column).filter(column => not is_pivot[column])
    if find_weights(rows, found, others, edit primes) { return is_pivot.map(each => not each) }
  }
}

// A column that's still to be shown redundant, with what's known of the weights that would show it.
type Search { column: Int, weights: Remainders }

// Takes more and more primes, until each of the columns has exact weights that reproduce it.
// Returns false if one of those primes has other pivots, since then either it or the first is
// misleading.
fn find_weights(rows: [Row], first: Echelon, columns: [Int], edit primes: Primes) -> Bool {
  is_pivot = first.pivots()
  var open = List<Search>()
  for column in columns {
    search = Search { column, weights: Remainders.new(first.relation(column), first.prime) }
    if not search.is_over(rows) { open.push(search) }
  }

  var prime_count = 1
  while not open.is_empty() {
    // A guess costs more than a prime does once the weights are long, so it's made ever less often.
    for _ in 0..prime_count.ceil_div(2) {
      next = Echelon.of(rows, is_pivot.size, primes.next())
      if next.pivots() != is_pivot { return false }

      for edit search in open { search.weights.add(next.relation(search.column), next.prime) }
      prime_count += 1
    }

    open.retain(search => not search.is_over(rows))
  }

  true
}

fn Search.is_over(self, rows: [Row]) -> Bool {
  @weights.guess() is some(weights) and reproduces(weights, @column, rows)
}

// Whether the weights show that the columns before this one reproduce it.
fn reproduces(weights: [Integer], column: Int, rows: [Row]) -> Bool {
  weights.find_last_where(weight => not weight.is_zero()) == column
    and sparse.is_balanced(rows, weights)
}
