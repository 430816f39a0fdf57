part of level_order

proof fn precedes_is_an_order(a: Level, b: Level, c: Level) {
  claim not (precedes(a, b) and precedes(b, a))
  claim if precedes(a, c) { precedes(a, b) or precedes(b, c) }

  if a.value is some(x) and b.value is some(y) {
    number.less_is_an_order(x, y, y)
    if c.value is some(z) {
      number.less_is_an_order(x, y, z)
      number.less_is_an_order(y, z, x)
      number.less_is_an_order(z, x, y)
      number.less_is_an_order(x, z, y)
      number.less_is_an_order(y, x, z)
      number.less_is_an_order(z, y, x)
    }
  }
}
