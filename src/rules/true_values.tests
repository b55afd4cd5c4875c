// What --exact and --digits print.
import random
import server/scenarios { run_command }
import /src/algebra { DivisionByZero }
import /src/evaluate { NoValue }
import /src/helpers { worked_out }
import /src/main { printed, refused, value_at, with_tool }
import /src/model
import /src/real
import /src/rounding
import /src/taylor
import /src/true_value { Form }
import /src/value { Refusal }
import ./drawn { Order, with_x_as }

test "--exact prints a fraction, or says that it knows of none" with scenarios {
  with_tool(() => {
    expect run_command("1/(1+exp(-x)) -n 21 --at 0 --exact --collect-always")
      == printed("4722116521/4")
    expect run_command("exp(exp(x)-1) -n 20 --at 0 --exact --max-length 3")
      == printed("51724158235372")
    expect run_command("1/x -n 3 --at 2 --exact") == printed("-3/8")
    expect run_command("ln(x) --at 2 --exact") == printed("1/2")
    expect run_command("x^(2/3)+0^pi+1^pi -n 0 --at 8 --exact") == printed("5")
    expect run_command("x*sin(x+1) -n 0 --at 0 --exact") == printed("0")
    expect run_command("sqrt(1-x^2) -n 0 --at 1 --exact") == printed("0")
    expect run_command("x/x --at 1e-400 --exact") == printed("0")
    expect run_command("x^(x+0.5) -n 0 --at -2.5 --exact") == printed("4/25")
    for inexact in ["exp(x) --at 1", "sin(x) --at pi", "pi^x -n 0 --at sin(pi)"] {
      expect run_command("{inexact} --exact")
        == refused(1, "the value is not known to be a fraction")
    }

    expect run_command("x --exact").exit_code == 2
  })
}

test "a value to the power of an exact 0 is exact, if it's defined" with scenarios {
  with_tool(() => {
    expect run_command("pi^x -n 0 --at 0 --exact") == printed("1")
    expect run_command("x*(-pi)^(x-2)/3 -n 0 --at 2 --exact") == printed("2/3")
    expect run_command("ln(x-1)^x -n 0 --at 0 --exact") == refused(1, Refusal.undefined.message)
    expect run_command("tan(pi/2)^x -n 0 --at 0 --exact") == refused(1, Refusal.unsettled.message)
  })
}

// Each of these is a fraction if # and @ are, and many have factors that cancel.
const rational_steps: List<Text> = [
  "# + @",
  "# - @",
  "(#)*(@)",
  "(#)/(@)",
  "(#)^2",
  "1/(1 + (#)^2)",
  "abs(#)",
  "6*(#)/35 + 1/10",
  "(# + 1)*(@) - (#)*(@)",
]

test "a long fraction is the one that reducing every step gives" (
  seed: u64,
  top: Int,
  bottom: u64,
) {
  var rng = random.new(seed), parts: List<Text> = ["x", "x"]
  for _ in 0..1 + rng.below(4) {
    step = rational_steps[rng.below(rational_steps.size)]
    (latest, other) = (parts[parts.size - 1], parts[rng.below(parts.size)])
    parts.push("({step.replace("#", latest).replace("@", other)})")
  }

  // With the point in place of x, the simplifier works it out, unless a power is very long.
  (text, at) = (parts[parts.size - 1], "{top}/({bottom} + 1)")
  simplified = worked_out(with_x_as(text, at)) catch DivisionByZero(_) { return }
  expected = simplified.number(simplified.root) else return
  expect value_at(text, 0, at, :exact) == "{expected}"
  expect value_at(text, 0, at, :digits(30)) == rounding.of_fraction(expected, 30)
}

test "it's a step's length in lowest terms that decides whether it's exact" {
  // At this point, x has 6,000 digits on each side of its bar.
  at = "(1e3000 + 1)^2/1e6000"
  for (text, expected) in [
    ("(x + 1)*(x + 2)", "not_a_fraction"),
    ("(x + 1)/(1 + x)", "1"),
    ("(x + 1 - x)*(x + 2 - x)*(x + 3 - x)", "6"),
    ("(-1)^(x + 1 - x)", "-1"),
    ("sqrt(x + 3 + x - 2*x + 1)", "2"),
  ] {
    expect value_at(text, 0, at, :exact) == expected
  }
}

test "--digits prints the true value, correctly rounded" with scenarios {
  with_tool(() => {
    for (line, expected) in [
      ("sin(x)/x -n 20 --at 0.5 --digits 30", "0.0422876312539399626985247890927"),
      ("1/(1+exp(-x)) -n 20 --at -800 --digits 12", "3.66787458418e-348"),
      ("1/x --at 20 --digits 1", "-0.003"),
      ("1/x -n 171 --at 1 --digits 5 --max-length 1", "-1.241e309"),
      ("exp(exp(x)-1) -n 20 --at 0 --digits 14", "51724158235372"),
      ("exp(exp(x)-1) -n 20 --at 0 --digits 3", "5.17e13"),
      ("sqrt(1-x^2) -n 0 --at 1 --digits 5", "0"),
      ("x/x --at 1e-400 --digits 5", "0"),
      ("x^(x+0.5) -n 0 --at -2.5 --digits 5", "0.16"),
      ("sin(x) --at pi --digits 5", "-1"),
      ("sin(x) -n 0 --at pi+1e-1995 --digits 5", "-1e-1995"),
      ("x^2 -n 0 --at 1.5e-4000 --digits 2", "2.3e-8000"),
      ("x^2-1e-8000 -n 0 --at 1e-4000 --digits 2", "0"),
      ("(1+1/x)^x -n 0 --at 1e5000 --digits 5", "2.7183"),
      ("x*pi -n 0 --at 1e-1000000 --digits 3", "3.14e-1000000"),
      ("x*tanh(x) -n 0 --at 1e1000000 --digits 3", "1e1000000"),
    ] {
      expect run_command(line) == printed(expected)
    }
  })
}

test "--digits gives a bound or refuses, where it can't settle a value" with scenarios {
  with_tool(() => {
    (value, bound) = run_command("sin(x) -n 2 --at pi --digits 5").stdout.trim().cut_text(" +/- ")
    expect value == "0" and real.parse(bound else "1", 64).at_most(real.parse("1e-2005", 64))
    expect run_command("sin(x)^2 -n 0 --at pi/6 --digits 1").stdout.ends_with(" +/- 0.051\n")
    expect run_command("sin(x) -n 0 --at 1e100000 --digits 5") == printed("0 +/- 1")

    for (line, refusal) in [
      ("asin(x) -n 0 --at 1+1e-20", Refusal.undefined),
      ("x+0*tan(x) --at pi/2", :unsettled),
      ("exp(x) --at 1e7", :out_of_range),
      ("exp(1e3000*sin(x)) -n 0 --at pi", :unsettled_range),
    ] {
      expect run_command("{line} --digits 5") == refused(1, refusal.message)
    }

    expect run_command("x+exp(1e3000*sin(pi)) --at 1 --digits 5") == printed("1")
    for bad in [
      "--digits 5",
      "--at 1 --digits 5 --exact",
      "--at 1 --digits 0",
      "--at 1 --digits 1001",
    ] {
      result = run_command("x {bad}")
      expect result.exit_code == 2 and result.stdout == ""
    }
  })
}

test "a point that may or may not be in range isn't a mistake" with scenarios {
  with_tool(() => {
    expect run_command("x^2 --at exp(1e3000*sin(pi)) --digits 5")
      == refused(1, "cannot settle whether a step of the calculation is out of range")
    expect run_command("x --at exp(1e3000*sin(pi)) --digits 5") == printed("1")
  })
}

type FewDigits = Int where 1 <= it <= 60

test "true values agree with a formula's Taylor series" (
  seed: u64,
  order: Order,
  digits: FewDigits,
) {
  set_time_limit(120s)
  tree = model.random_tree(seed)
  at = ["0.37", "-0.81", "1.9", "4", "0.25"][random.new(~seed).below(5)]
  truth = taylor.derivative(tree, real.parse(at, 800), order) catch real.NoValue(_) { return }
  noise = real.parse("1e-120", 800)
  for form in [Form.exact, :digits(digits)] {
    shown = value_at(tree.written(), order, at, form) catch DivisionByZero(_) { return }

    // The model takes a step that rounds onto an edge to be on it.
    if shown == "unsettled" or shown == "not_a_fraction" and form is :exact { continue }

    (value, bound) = shown.cut_text(" +/- ")
    allowed = if form is :exact { "0" } else { bound else half_of_last_place(value, digits) }
    expect read_number(value).minus(truth).abs().at_most(real.parse(allowed, 800).plus(noise))
  }
}

fn read_number(text: Str) -> real.Real {
  (top, bottom) = text.cut('/')
  real.parse(top, 800).over(real.parse(bottom else "1", 800))
}

fn half_of_last_place(value: Str, digits: Int) -> Text {
  (significand, exponent) = value.trim_prefix("-").cut('e')
  (before, after) = significand.cut('.')
  first = (before + (after else "")).bytes.find_where(c => c != '0') else return "0"
  "5e{((exponent else "0").to_int() else panic("it's a number")) + before.size - 1 - first - digits}"
}
