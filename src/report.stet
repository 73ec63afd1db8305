// What the command prints.
import ./day { Time }
import ./load { Load }

pub fn csv(usual: Load) -> Text {
  var text = "time,usual_watts\n"
  for minute, watts in usual { text.add("{Time { minute }},{watts}\n") }
  text
}
