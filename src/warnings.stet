// Signs that a run's figures may mislead. The thresholds are rules of thumb.
import ./load
import ./planner { Plan }
import ./scenario { HouseType, Scenario }

const least_variation_percent = 1.0
const least_spread_f = 0.5
const least_cut_percent = 1

pub fn for_plan(given: Scenario, plan: Plan) -> List<Text> {
  [about_houses(given.houses), about_luck(plan)].filter_map(warning => warning)
}

pub fn for_replay(given: Scenario) -> List<Text> {
  [about_houses(given.houses)].filter_map(warning => warning)
}

fn about_houses(kinds: [HouseType]) -> Text? {
  kind = try kinds.first_where(cycles_in_step)
  "the houses of type \"{kind.name}\" are so alike that they will cycle in step, "
    + "as real ones don't. Check its variation_percent and thermostat_spread_f"
}

fn cycles_in_step(kind: HouseType) -> Bool {
  kind.count >= 2
    and kind.variation_percent < least_variation_percent
    and kind.thermostat_spread_f < least_spread_f
}

// A search will trim the noise of the one draw that it's fitted to.
fn about_luck(plan: Plan) -> Text? {
  usual_peak = load.peak(plan.usual)
  cut = usual_peak - load.peak(plan.outcome.load)
  asks_anyone = plan.chosen.house_minutes() > 0
  if not asks_anyone or 100 * cut >= least_cut_percent * usual_peak { return none }
  "this plan cuts the peak by less than {least_cut_percent}%, which may be luck. "
    + "Use --draws to try it on other seeds"
}
