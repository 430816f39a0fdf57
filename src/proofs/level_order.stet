part of level_order

proof fn precedes_is_an_order(a: Level, b: Level, c: Level) {
  claim not (precedes(a, b) and precedes(b, a))
  claim if precedes(a, c) { precedes(a, b) or precedes(b, c) }

  if a.value is some(x) and b.value is some(y) {
    if c.value is some(z) {
      number.less_is_an_order(x.value(), y.value(), z.value())
      number.less_is_an_order(y.value(), z.value(), x.value())
      number.less_is_an_order(z.value(), x.value(), y.value())
    }
  }
}
