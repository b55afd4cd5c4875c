// Pieces that the tests in this folder draw their formulas from.
import random

pub type Order = Int where 0 <= it <= 3

pub const exact_points = [-3.0, -1.0, 0.0, 0.5, 1.0, 2.0]

// Each has a pole where # is this point, and floating point just misses it.
pub const poles: List<(Text, Text)> = [
  ("tan(#)", "pi/2"),
  ("tan(3*#)", "pi/6"),
  ("1/sin(#)", "pi"),
  ("cos(#)^-3", "pi/2"),
  ("1/(#^3 - 2*#)", "sqrt(2)"),
  ("ln(#)", "sin(pi)"),
]

// Simplifying any of these keeps the part that's put in place of #.
const surroundings: List<Text> = [
  "sin(#)", "cos(#)", "atan(#)", "tanh(#)", "asin(tanh(#)/2)", "exp(-(#)^2)", "1e12 + #",
  "(#)/1e30", "x*(#)", "1/(3 + #)", "(#)^2", "(#)^(x - 1)", "1^(#)", "(-1)^(#)",
]

pub fn surrounded(edit rng: random.Rng, part: Str) -> Text {
  var text: Text = part
  for _ in 0..rng.below(4) {
    text = surroundings[rng.below(surroundings.size)].replace("#", text)
  }

  text
}

// Simplifying turns each of these into 0, whatever is put in place of #.
pub const vanishing: List<Text> = ["0*#", "(# - #)", "(#^0 - 1)", "(ln(exp(#)) - #)"]

pub fn with_x_as(text: Str, value: Str) -> Text {
  text.replace("exp", "@").replace("x", "({value})").replace("@", "exp")
}
