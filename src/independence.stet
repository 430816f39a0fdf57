// Finds, exactly, which columns of whole numbers are weighted sums of those before them.
// Elimination modulo a prime shows that its pivots aren't, once each other column is shown exactly
// to be one. So no long weights are worked out for the columns that turn out to be independent.
// elimination.stet says why there's a second method.
import big { Integer }
import ./echelon { Echelon, Primes }
import ./integers
import ./lifting { Remainders }
import ./linear { Weights }
import ./sparse { Row }

part proofs/independence

// Whether the weights show that the columns before this one reproduce it.
pub spec fn shows(weights: [Int], column: Int, width: Int, rows: [Row]) -> Bool {
  weights.size == width
    and linear.isolates(weights, column, 0, column)
    and sparse.balances(weights, rows)
}

pub spec fn is_redundant(column: Int, width: Int, rows: [Row]) -> Bool {
  any weights: Weights { shows(weights.of, column, width, rows) }
}

pub fn redundancies(take rows: List<Row>, width: Size) -> List<Bool> {
  claim result.size == width
    and every column in 0..width { result[column] == is_redundant(column, width, old rows) }

  rows.sort_by_int(row => row.size)

  // A prime misleads only if it divides a certain determinant, so few of them can.
  var primes = Primes.new()
  loop {
    found = Echelon.of(rows, width, primes.next())
    if confirm_redundant(rows, found, left_after_counting(rows, found), edit primes) {
      proof no_pivot_is_redundant(found.is_pivot, rows)
      return found.is_pivot.map(is_pivot => not is_pivot)
    }
  }
}

// Returns the columns that are neither pivots nor shown to be redundant by counting rows. Counting
// settles most of those whose weights are long: all that follow the last pivot if there's a pivot
// for each row, and a district's amounts once there's a pivot for each district.
fn left_after_counting(rows: [Row], found: Echelon) -> List<Int> {
  proved require sparse.are_independent(found.is_pivot, rows)
  claim are_settled(found.is_pivot, result, rows)

  is_pivot = found.is_pivot
  pivots = positions(is_pivot.size, column => is_pivot[column])
  var others = positions(is_pivot.size, column => not is_pivot[column])

  last = pivots.last() else -1
  if leave_no_room(rows, found, pivots, others.filter(column => column > last)) {
    others.retain(column => column < last)
  }

  prove are_settled(is_pivot, others, rows)
  groups = others.group_by(column => pivots_used(found, column))
  var left = List<Int>()
  for used, columns in groups {
    invariant every key, group in groups {
      _rest.has(key) or every column in group {
        left.has(column) or is_redundant(column, is_pivot.size, rows)
      }
    }

    if not leave_no_room(rows, found, used, columns) { left.extend(columns) }
  }

  left
}

fn positions(end: Int, is_wanted: fn(Int) -> Bool) -> List<Int> {
  List.filled_by(end, at => at).filter(is_wanted)
}

fn pivots_used(found: Echelon, column: Int) -> List<Int> {
  claim are_pivots(result, found.is_pivot) and every at in result { at < column }

  weights = found.relation(column)
  positions(column, at => weights[at] != 0)
}

// There can't be more independent columns than different rows. So if the `used` pivots are as many
// as those, they reproduce each of the other columns.
fn leave_no_room(rows: [Row], found: Echelon, used: [Int], columns: [Int]) -> Bool {
  spec width = found.is_pivot.size

  proved require sparse.are_independent(found.is_pivot, rows), are_pivots(used, found.is_pivot)
  proved require every column in columns {
    0 <= column < width and every at in used { at < column }
  }

  claim if result {
    every column in columns { is_redundant(column, width, rows) }
  }

  var is_chosen = List.filled(found.is_pivot.size, false)
  for column in used + columns { is_chosen[column] = true }

  if not sparse.has_few_forms(rows, is_chosen, used.size) { return false }

  prove every column in columns { is_redundant(column, width, rows) } by {
    prove sparse.are_ascending(sparse.Columns { of: used + [column] }.of, width)
    is_the_dependent_one(column, used, found.is_pivot, rows)
  }

  true
}

// A column that's still to be shown redundant, with what's known of the weights that would show it.
type Search { column: Int, weights: Remainders }

// Takes more and more primes, until each of the columns has exact weights that reproduce it.
// Returns false if one of the primes turns out to be misleading.
fn confirm_redundant(rows: [Row], first: Echelon, columns: [Int], edit primes: Primes) -> Bool {
  claim if result {
    every column in columns { is_redundant(column, first.is_pivot.size, rows) }
  }

  width = first.is_pivot.size
  var open = List<Search>()
  for at, column in columns {
    invariant are_found_or_open(columns[..at], open, width, rows)

    search = Search { column, weights: Remainders.new(first.relation(column), first.prime) }
    if not search.has_weights_for(rows, width) { open.push(search) }
  }

  if open.is_empty() { return true }

  // These rows gave the pivots, so they're enough to decide the weights.
  deciding = first.sources.map(at => rows[at])
  var prime_count = 1
  while not open.is_empty() {
    invariant are_found_or_open(columns, open, width, rows)

    if open[open.size - 1].shows_misleading_prime(deciding, width) { return false }

    // A guess costs more than a prime does once the weights are long, so it's made ever less often.
    for _ in 0..prime_count.ceil_div(2) {
      next = Echelon.of(deciding, width, primes.next())
      if next.is_pivot != first.is_pivot { return false }

      for edit search in open { search.weights.add(next.relation(search.column), next.prime) }
      prime_count += 1
    }

    // The first search that still has no weights needs more primes, so the others can wait too.
    while open.last()?.has_weights_for(rows, width) == true { _ = open.pop() }
  }

  true
}

// Call this on a search whose guess has just failed on the whole table. Weights that suit the
// deciding rows would suit every row, unless the first prime hid a pivot among the others.
fn Search.shows_misleading_prime(self, deciding: [Row], width: Int) -> Bool {
  @has_weights_for(deciding, width)
}

// Whether the weights that it would guess now reproduce its column exactly, in these rows.
fn Search.has_weights_for(self, rows: [Row], width: Int) -> Bool {
  claim if result { is_redundant(@column, width, rows) }

  @weights.guess() is some(weights) and weights.size == width and reproduces(weights, @column, rows)
}

fn reproduces(weights: [Integer], column: Int, rows: [Row]) -> Bool {
  claim if result {
    shows(Weights { of: integers.values(weights) }.of, column, weights.size, rows)
  }

  weights.find_last_where(weight => not weight.is_zero()) == column
    and sparse.is_balanced(rows, weights)
}
