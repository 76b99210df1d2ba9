import random
import ./samples { hiring_limits, unequipped_district }
import ./scores { planned }

// Cutting the search short stands in for a very large district.
test "offering hired days never gives a worse plan than offering none" {
  var rng = random.new(19)
  for _ in 0..2_000 {
    (district, limits) = (unequipped_district(edit rng), hiring_limits(edit rng))
    no_hiring = Limits { ..limits, generator_days: 0, dish_days: 0 }
    effort = Effort.stop_after(if rng.chance(0.5) { 0 } else { 300 })
    expect planned(district, limits, effort) >= planned(district, no_hiring, effort)
  }
}
