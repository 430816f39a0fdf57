// Finds, exactly, which columns of whole numbers are weighted sums of those before them.
// Elimination modulo a prime shows that its pivots aren't, once each other column is shown exactly
// to be one. Unlike a Span, it works out no long weights for the columns that turn out to be
// independent.
import big { Integer }
import ./echelon { Echelon, Primes }
import ./lifting { Remainders }
import ./sparse { Row }

pub fn redundancies(take rows: List<Row>, width: Size) -> List<Bool> {
  rows.sort_by_int(row => row.size)

  // A prime misleads only if it divides a certain determinant, so few of them can.
  var primes = Primes.new()
  loop {
    found = Echelon.of(rows, width, primes.next())
    if find_weights(rows, found, left_after_counting(rows, found), edit primes) {
      return found.is_pivot.map(is_pivot => not is_pivot)
    }
  }
}

// Returns the columns that are neither pivots nor shown to be redundant by counting rows. Counting
// settles most of those whose weights are long: all that follow the last pivot if there's a pivot
// for each row, and a district's amounts once there's a pivot for each district.
fn left_after_counting(rows: [Row], found: Echelon) -> List<Int> {
  is_pivot = found.is_pivot
  pivots = positions(is_pivot.size, column => is_pivot[column])
  var others = positions(is_pivot.size, column => not is_pivot[column])

  last = pivots.last() else -1
  if leave_no_room(rows, found, pivots, others.filter(column => column > last)) {
    others.retain(column => column < last)
  }

  var left = List<Int>()
  for used, columns in others.group_by(column => pivots_used(found, column)) {
    if not leave_no_room(rows, found, used, columns) { left.extend(columns) }
  }

  left
}

fn positions(end: Int, is_wanted: fn(Int) -> Bool) -> List<Int> {
  List.filled_by(end, at => at).filter(is_wanted)
}

fn pivots_used(found: Echelon, column: Int) -> List<Int> {
  weights = found.relation(column)
  positions(column, at => weights[at] != 0)
}

// There can't be more independent columns than different rows. So if the `used` pivots are as many
// as those, they reproduce each of the other columns.
fn leave_no_room(rows: [Row], found: Echelon, used: [Int], columns: [Int]) -> Bool {
  var is_chosen = List.filled(found.is_pivot.size, false)
  for column in used + columns { is_chosen[column] = true }

  sparse.has_few_forms(rows, is_chosen, used.size)
}

// A column that's still to be shown redundant, with what's known of the weights that would show it.
type Search { column: Int, weights: Remainders }

// Takes more and more primes, until each of the columns has exact weights that reproduce it.
// Returns false if one of the primes turns out to be misleading.
fn find_weights(rows: [Row], first: Echelon, columns: [Int], edit primes: Primes) -> Bool {
  is_pivot = first.is_pivot
  var open = List<Search>()
  for column in columns {
    search = Search { column, weights: Remainders.new(first.relation(column), first.prime) }
    if not search.is_over(rows) { open.push(search) }
  }

  if open.is_empty() { return true }

  // These rows decide the weights, so weights that suit them have to suit the rest.
  deciding = first.sources.map(at => rows[at])
  var prime_count = 1
  while not open.is_empty() {
    if open[0].is_over(deciding) { return false }

    // A guess costs more than a prime does once the weights are long, so it's made ever less often.
    for _ in 0..prime_count.ceil_div(2) {
      next = Echelon.of(deciding, is_pivot.size, primes.next())
      if next.is_pivot != is_pivot { return false }

      for edit search in open { search.weights.add(next.relation(search.column), next.prime) }
      prime_count += 1
    }

    open.retain(search => not search.is_over(rows))
  }

  true
}

fn Search.is_over(self, rows: [Row]) -> Bool {
  @weights.guess() is some(weights) and reproduces(weights, @column, rows)
}

// Whether the weights show that the columns before this one reproduce it.
fn reproduces(weights: [Integer], column: Int, rows: [Row]) -> Bool {
  weights.find_last_where(weight => not weight.is_zero()) == column
    and sparse.is_balanced(rows, weights)
}
