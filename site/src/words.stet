// How the page puts things into words.
import ./rules/forecast { Swell }
import ./rules/record { Record }
import ./rules/stones { Side }

pub fn signed(net: Int) -> Text {
  if net > 0 { "+{net}" } else if net < 0 { "−{-net}" } else { "0" }
}

pub fn swell(rings: Swell) -> Text {
  if rings.is_calm() { return "No rings" }
  "{rings.gold.with_noun("gold ring", "gold rings")} and {rings.violet} violet"
}

// A side's name and a verb that agrees with it, as in "Otter takes" or "You take".
pub fn doing(record: Record, side: Side, verb: Str) -> Text {
  ending = if record.is_you(side) { "" } else { "s" }
  "{record.name_of(side)} {verb}{ending}"
}
