import ../rules/tune { BarIndex, Tune }

// The bars run through the hues in order, so a splice shows as a break in the color. The ending
// is gold.
pub fn bar_hue(tune: Tune, bar: BarIndex) -> Int {
  if bar >= tune.ending { 88 } else { 160 + bar * 210 / tune.ending }
}
