// How the page puts things into words.

pub fn signed(net: Int) -> Text {
  if net > 0 { "+{net}" } else if net < 0 { "−{-net}" } else { "0" }
}
