fn degrees(hundredths: Int) -> F32 { F32(F64(hundredths) / 100.0) }

// The pipe is halfway from indoors to outdoors, and the values are in hundredths.
fn halfway(hour: Hour, outdoor: Int, gap: Int) -> Reading {
  (pipe, indoor) = (degrees(outdoor + gap / 2), degrees(outdoor + gap))
  Reading { hour, pipe, indoor, outdoor: degrees(outdoor), wind: 0.0 }
}

test "the first of two readings that tie as they're written is named" (outdoor: u8, gap: u8) {
  readings = [halfway(9, outdoor, 3000 + Int(gap) * 2), halfway(1, outdoor, 6010)]
  expect evidence_against(50, readings, 37.0)?.hour == 9
  expect evidence_against(50, readings.reversed(), 37.0)?.hour == 1
}

test "a reading that's moved to within a thousandth of the limit is on it" (outdoor: u8) {
  (readings, moved) = ([halfway(0, outdoor, 6010)], 25.0 + F32(outdoor) / 200.0)
  expect evidence_against(50, readings, moved - 0.0009) is not none
  expect evidence_against(50, readings, moved - 0.0011) is none
}
