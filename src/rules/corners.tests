// abs has a corner where its argument is 0, and sign a jump, so no slope is given there.
import random
import server/scenarios { run_command }
import /src/evaluate { NoValue }
import /src/heap { Heap }
import /src/main { is_refused_or_doubted, printed, refused, value_at, with_tool }
import /src/true_value { Form }
import /src/value { Refusal }
import ./drawn { Order, surrounded }

test "abs and sign have a value where their argument is 0, but no slope" with scenarios {
  with_tool(() => {
    for (option, message) in [
      ("", NoValue.corner.message),
      (" --exact", Refusal.corner.message),
      (" --digits 5", Refusal.corner.message),
    ] {
      for line in [
        "abs(x) --at 0",
        "abs(x) -n 20 --at 0",
        "sign(x) --at 0",
        "abs(x^2-4) -n 2 --at -2",
        "abs(x-0.1) --at 0.1 --collect-always",
        "x*abs(x) -n 2 --at 0",
        "x+0*sign(x) --at 0",
      ] {
        expect run_command("{line}{option}") == refused(1, message)
      }

      expect run_command("abs(x)+sign(x) -n 0 --at 0{option}") == printed("0")
      expect run_command("x+abs(x-x)+sign(0*x)+abs(sin(pi)) --at abs(0)+sign(0){option}")
        == printed("1")
    }
  })
}

test "a refusal at a corner doesn't say that there's no derivative" with scenarios {
  with_tool(() => {
    corner = "the argument of abs or sign is 0"
    so = "so this program cannot tell whether the derivative exists"
    expect run_command("x*abs(x) --at 0 {each("--exact", "--digits 5")}")
      == refused(1, "{corner}, {so}")
    expect run_command("x*abs(x) --at 0")
      == refused(1, "{corner}, as far as floating point can tell, {so}")
  })
}

test "a slope is in doubt where rounding may hide that the argument is 0" with scenarios {
  with_tool(() => {
    expect run_command("abs(sin(x)) --at pi") == printed("-1 +/- infinity")
    expect run_command("sign(sin(x)) --at pi") == printed("0 +/- infinity")
    for option in ["--exact", "--digits 5"] {
      expect run_command("sign(sin(x)) --at pi {option}") == refused(1, Refusal.unsettled.message)
      expect run_command("sign(sin(x)) --at pi+1e-1990 {option}") == printed("0")
      expect run_command("abs(x) --at -1e-400 {option}") == printed("-1")
    }
  })
}

// Each is 0 at this point, and changes its sign there.
const crossings: List<(Text, Text)> = [
  ("x", "0"),
  ("1 - x", "1"),
  ("x^2 - 0.01", "-0.1"),
  ("ln(x)", "1"),
  ("cos(x)", "pi/2"),
  ("x^2 - 2", "sqrt(2)"),
  ("exp(x) - 3", "ln(3)"),
]

test "whatever surrounds a corner or a jump, no slope there is trusted" (seed: u64, order: Order) {
  set_time_limit(120s)
  var rng = random.new(seed)
  (argument, point) = crossings[rng.below(crossings.size)]
  text = surrounded(edit rng, "{["abs", "sign"][rng.below(2)]}({argument})")
  expect is_refused_or_doubted(value_at(text, order + 1, point))

  form: Form = if rng.below(2) == 0 { :exact } else { :digits(5) }
  expect value_at(text, order + 1, point, form) is "unsettled" | "undefined" | "corner"
}

// At x = 1, where # is 0, each of these has a value, may have one, or is out of range.
const beside_a_corner: List<Text> = [
  "x", "sqrt(#)", "1/(1 + #)", "tan(pi*x/2)", "abs(sin(pi*x))", "exp(1e7*x)", "sign(1 - x^2)",
]

const undefined_beside_a_corner: List<Text> = [
  "ln(#)", "1/(#)", "(#)^-1", "1/(x - 1)", "asin(x + 1)", "0^(x - 1)", "sqrt(# - 1)",
]

test "a corner is named as the reason, unless another typed step is undefined" (
  seed: u64,
  order: Order,
  is_undefined: Bool,
) {
  set_time_limit(120s)
  var rng = random.new(seed)
  argument = ["x - 1", "ln(x)", "1 - x^2"][rng.below(3)]
  corner = "{["abs", "sign"][rng.below(2)]}({argument})"
  others = if is_undefined { undefined_beside_a_corner } else { beside_a_corner }
  var parts: List<Text> = [corner, "0*{others[rng.below(others.size)].replace("#", corner)}"]
  rng.shuffle(edit parts)

  (text, expected) = (parts.join(" + "), if is_undefined { "undefined" } else { "corner" })
  expect value_at(text, order + 1, "1", heap: Heap(1000, collects_always: rng.below(2) == 0))
    == expected
  for form in [Form.exact, :digits(5)] {
    expect value_at(text, order + 1, "1", form, Heap(1000)) == expected
  }
}

test "a corner doesn't hide a step that takes more precision to find undefined" {
  text = "abs(x) + ln(sin(pi + 1e-500)){each("", " + exp(1e7)")}"
  expect value_at(text, 1, "0", each(Form.exact, :digits(5)), Heap(1000)) == "undefined"
}
