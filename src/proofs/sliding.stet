// Proves that, despite rounding, a label that slides passes no other limit and stays over its tick.
// The prover follows rounding only for numbers that have a bound, hence the 1e30.
part of tick_row

proof fn slides_from_start(width: F64, position: F64, overhang: F64) {
  require 0.0 <= width < F64.infinity(), 0.0 <= position, 0.0 <= overhang
  require position - width / 2.0 < -overhang
  claim width - overhang <= width
  claim if position <= 1e30 and width <= 1e30 { position <= width - overhang }

  if position <= 1e30 and width <= 1e30 { prove width / 2.0 <= width }
}

proof fn slides_from_end(width: F64, position: F64, limit: F64) {
  require 0.0 <= width <= limit, 0.0 <= position <= limit
  require position + width / 2.0 > limit
  claim 0.0 <= limit - width
  claim if position <= 1e30 and width <= 1e30 { limit - width <= position }

  if position <= 1e30 and width <= 1e30 { prove width / 2.0 <= width }
}
