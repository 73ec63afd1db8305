// Signs that a run's figures may mislead. The thresholds are rules of thumb.
import ./scenario { HouseType }

const least_variation_percent = 1.0
const least_spread_f = 0.5

pub fn about_houses(kinds: [HouseType]) -> Text? {
  kind = try kinds.first_where(cycles_in_step)
  "the houses of type \"{kind.name}\" are so alike that they will cycle in step, "
    + "as real ones don't. Check its variation_percent and thermostat_spread_f"
}

fn cycles_in_step(kind: HouseType) -> Bool {
  kind.count >= 2
    and kind.variation_percent < least_variation_percent
    and kind.thermostat_spread_f < least_spread_f
}
