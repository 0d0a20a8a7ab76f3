// A share as the player reads it.

// The nearest whole percentage. A half rounds up.
pub fn rounded(share: F64) -> F64 { (share * 100.0).round() }

// Only a certainty is shown as 0% or 100%.
pub fn text(share: F64) -> Text {
  if 0.0 < share < 0.01 { return "<1%" }
  if 0.99 < share < 1.0 { return ">99%" }
  "{rounded(share)}%"
}

expect [0.0, 0.004, 0.5, 0.996, 1.0].map(share => text(share)).join(" ") == "0% <1% 50% >99% 100%"

test "a percentage is rounded as any printed number is, halves included" {
  for step in 0..=2000 {
    share = F64(step) / 2000.0
    expect "{rounded(share)}" == (share * 100.0).to_fixed(0)
  }
}
