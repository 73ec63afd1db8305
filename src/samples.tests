// Scenarios that several modules' tests use.
import ./scenario { HouseType, Scenario }

const austin: Str = embed "../examples/austin.json"

// The example, cut down to ten houses and eight release times, after a raise at 13:00 or later.
pub fn street_json() -> Text {
  austin
    .replace(`"count": 4000`, `"count": 4`)
    .replace(`"count": 2000`, `"count": 2`)
    .replace("11:00", "13:00")
    .replace(`"smallest_group": 250`, `"smallest_group": 2, "step_minutes": 60`)
}

pub fn street() -> Scenario {
  scenario.parse(street_json()) catch e { panic("{e}") }
}

pub fn ranch() -> HouseType { street().houses[0] }
