test channel {
  -1.0      => 0
  F64.nan() => 0
  0.5       => 128
  1.0       => 255
  1e300     => 255
}
