// What the command prints.
import ./day { Time }
import ./planner { Plan }

// The load in every minute, for other programs.
pub fn csv(plan: Plan) -> Text {
  var text = "time,usual_watts,together_watts,planned_watts\n"
  for minute, watts in plan.outcome.load {
    text.add("{Time { minute }},{plan.usual[minute]},{plan.together.load[minute]},{watts}\n")
  }

  text
}
