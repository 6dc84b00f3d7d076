// What the instructions that compute give, for one number and for a row.
//
// The lanes work on rows. The planner works out a constant as one number, which is far quicker.
// Both are proved to give what the model of one lane does, so they agree to the bit.
import ./lane_model { binary_value, unary_value }
import ./lane_vectors { Row, lane_count, lanes_where, row_by }
import ./operations { Binary, Unary }

pub fn unary_number(op: Unary, a: F64) -> F64 {
  claim identical(result, unary_value(op, a))

  match op {
    :same => a
    :negate => -a
    :abs => a.abs()
    :floor => a.floor()
    :sqrt => a.sqrt()
    :log2 => a.log2()
    :sin => if is_wide(a) { a.sin_full_range() } else { a.sin() }
    :cos => if is_wide(a) { a.cos_full_range() } else { a.cos() }
  }
}

pub fn binary_number(op: Binary, a: F64, b: F64) -> F64 {
  claim identical(result, binary_value(op, a, b))

  match op {
    :add => a + b
    :subtract => a - b
    :multiply => a * b
    :divide => a / b
    :min => a.min_ignoring_nan(b)
    :max => a.max_ignoring_nan(b)
    :less => F64(Int(a < b))
    :at_most => F64(Int(a <= b))
    :equal => F64(Int(a == b))
  }
}

pub inline fn unary_row(op: Unary, a: Row) -> Row {
  claim every lane in 0..lane_count { identical(result[lane], unary_value(op, a[lane])) }

  match op {
    :same => a
    :negate => row_by(lane => -a[lane])
    :abs => row_by(lane => a[lane].abs())
    :floor => row_by(lane => a[lane].floor())
    :sqrt => row_by(lane => a[lane].sqrt())
    :log2 => row_by(lane => a[lane].log2())
    :sin => of_angles(a, angle => angle.sin(), angle => angle.sin_full_range())
    :cos => of_angles(a, angle => angle.cos(), angle => angle.cos_full_range())
  }
}

// Past 2^53, `sin` and `cos` give NaN. Their full-range versions can't be vectorized, and may round
// a smaller angle differently, so they're kept for the lanes that need them.
inline fn is_wide(angle: F64) -> Bool { angle.abs() > F64(1 << 53) }

inline fn of_angles(angles: Row, usual: fn(F64) -> F64, full_range: fn(F64) -> F64) -> Row {
  claim every lane in 0..lane_count {
    angle = angles[lane]
    identical(result[lane], if is_wide(angle) { full_range(angle) } else { usual(angle) })
  }

  values = row_by(lane => usual(angles[lane]))
  prove every lane in 0..lane_count { identical(values[lane], usual(angles[lane])) }
  wide = lanes_where(lane => is_wide(angles[lane]))
  if wide == 0 { return values }
  row_by(lane => if is_wide(angles[lane]) { full_range(angles[lane]) } else { values[lane] })
}

pub inline fn binary_row(op: Binary, a: Row, b: Row) -> Row {
  claim every lane in 0..lane_count { identical(result[lane], binary_value(op, a[lane], b[lane])) }

  match op {
    :add => row_by(lane => a[lane] + b[lane])
    :subtract => row_by(lane => a[lane] - b[lane])
    :multiply => row_by(lane => a[lane] * b[lane])
    :divide => row_by(lane => a[lane] / b[lane])
    :min => row_by(lane => a[lane].min_ignoring_nan(b[lane]))
    :max => row_by(lane => a[lane].max_ignoring_nan(b[lane]))
    :less => row_by(lane => if a[lane] < b[lane] { 1.0 } else { 0.0 })
    :at_most => row_by(lane => if a[lane] <= b[lane] { 1.0 } else { 0.0 })
    :equal => row_by(lane => if a[lane] == b[lane] { 1.0 } else { 0.0 })
  }
}

pub inline fn select_row(condition: Row, if_true: Row, if_false: Row) -> Row {
  row_by(lane => if condition[lane] != 0.0 { if_true[lane] } else { if_false[lane] })
}
