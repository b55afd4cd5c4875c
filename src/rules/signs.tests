// The values of abs and sign, and what follows from the sign of a value that isn't exact.
import random
import server/scenarios { run_command }
import /src/algebra { DivisionByZero }
import /src/main { BadPoint, printed, refused, value_at, with_tool }
import /src/value { Refusal }
import ./drawn { Order, with_x_as }

test "abs and sign work in the formula and in the point, with every option" with scenarios {
  with_tool(() => {
    for (line, expected) in [
      ("abs(x)", "sign(x)"),
      ("abs(-3)*x^2+abs(x)+sign(x) -n 2", "6"),
      ("ln(abs(cos(x)))", "-sin(x)/cos(x)"),
      ("ln(abs(x)) --at -2", "-0.5"),
      ("ln(abs(x^201)) --at -100", "-2.01"),
      ("ln(abs(cos(x))) -n 20 --at 2 --digits 25", "-2702875362398563662878330"),
      ("x*abs(x^2-4) -n 2 --at 1", "-6"),
      ("x^2 --at sign(-pi)*abs(cos(pi))", "-2"),
      ("sign(x)*abs(x)^(3/2) -n 3 --at -4 --exact --collect-always", "-3/64"),
      ("abs(x-1)/x -n 5 --at sign(-7)*abs(-1/2) --exact", "-7680"),
      ("abs(sin(x)) --at 4 --digits 20", "0.65364362086361191464"),
      ("sign(x) -n 0 --at -1e-2000 --exact", "-1"),
      ("sign(sin(x)) -n 0 --at pi+1e-1995 --digits 5", "-1"),
      ("sign(sin(x)) -n 0 --at pi --digits 5", "0 +/- 1"),
    ] {
      expect run_command(line) == printed(expected)
    }

    expect run_command("abs(x) --at pi --exact") == refused(1, Refusal.not_a_fraction.message)
    expect run_command("abs(x*exp(1e3000*sin(x))) -n 0 --at pi --digits 5")
      == refused(1, Refusal.unsettled_range.message)
  })
}

test "a sign that rounding may have changed can't make a later step look defined" {
  // The sine is 0, or negative, though it's positive in floating point.
  at = each("pi", "pi + 1e-20")
  expect value_at("sign(sin(x))", 0, at) == "1 +/- 2"
  expect value_at("2 + 0*sign(sin(x))", 0, at) == "2"
  expect value_at("2 + 0*sqrt(sign(sin(x)) - 1/2)", 0, at) == "2 +/- infinity"
  expect value_at("2 + 0*asin(sign(sin(x)) - 3/2)", 0, at) == "2 +/- infinity"
  expect value_at("2 + 0*sqrt(x - 1/2)", 0, "sign(sin({at}))") == "2 +/- infinity"
}

test "a rounded sign leaves a point in doubt, if the point or one of its steps uses it" {
  expect value_at("2+0*sqrt(x-1/2)", 0, "sign(sin(pi))") == "2 +/- infinity"
  expect value_at("2", 0, each("sign(sin(pi))", "0*cos(sign(sin(pi)))")) == "2 +/- infinity"
  expect value_at("2", 0, "0*sign(sin(pi))") == "2"
}

test "the sign of a number is certain, however small it is" {
  expect value_at("sqrt(sign(1e-400))*x^2", 1, "sign(-1e-400)") == "-2"
}

test "a sign that's settled also settles a tie, a 0 or a whole exponent" with scenarios {
  with_tool(() => {
    expect run_command("0.15*abs(x) --at -pi --digits 1") == printed("-0.2")
    expect run_command("abs(x)/3-x/3 --at pi --digits 5") == printed("0")
    expect run_command("x^sign(x) -n 0 --at -pi --digits 5") == printed("-0.31831")
    expect run_command("x+0*(-2)^sign(pi) --at 1 --exact") == printed("1")
  })
}

test "--exact doesn't doubt a step that a settled sign shows to be defined" with scenarios {
  with_tool(() => {
    for at in ["sign(pi)", "(-1)^sign(pi)", "sqrt(sign(pi)/3-1/3)"] {
      expect run_command("x --at {at} --exact") == printed("1")
    }

    expect run_command("x^sign(x) --at -pi --digits 5") == printed("-0.10132")
    expect run_command("x^sign(x) --at -pi --exact") == refused(1, Refusal.not_a_fraction.message)
    expect run_command("x --at (-1)^sign(sin(pi)) --exact")
      == refused(2, "--at: {Refusal.unsettled.message}")
  })
}

// Each is a fraction, though it only comes to one by the sign of an inexact value.
const settled_by_sign: List<Text> = [
  "sign(pi)",
  "2*sign(-e)",
  "(sign(pi) - 1)",
  "(sign(sqrt(2))/3 - 1/3)",
  "(sign(ln(3))/3 + 2/3)",
  "(sign(pi)/3^50 + 1 - 1/3^50)",
]

// Whether these are defined, or exact, can turn on just which fraction # is.
const delicate_steps: List<Text> = [
  "(-1)^(#)", "(-pi)^(#)", "0^(#)", "1^(#)", "(#)^0", "(#)^x", "sqrt(#)", "asin(#)", "ln(#)",
  "1/(#)", "x*(#)", "x + #", "(#)/3 - 1/3", "sign(#)", "tan(pi*(#)/2)",
]

test "--exact settles what --digits does, and gives the same value or none" (
  seed: u64,
  order: Order,
  is_in_point: Bool,
) {
  set_time_limit(120s)
  var rng = random.new(seed), part = settled_by_sign[rng.below(settled_by_sign.size)]
  for _ in 0..=rng.below(3) {
    part = delicate_steps[rng.below(delicate_steps.size)].replace("#", part)
  }

  at = ["0", "1", "-2", "1/3", "-pi"][rng.below(5)]
  (text, point) = if is_in_point { ("x^2", with_x_as(part, at)) } else { ("x^2*({part})", at) }
  exact = (value_at(text, order, point, :exact) catch DivisionByZero(_) {
    return
  }) catch BadPoint(e) {
    "--at: {e.reason}"
  }

  rounded = value_at(text, order, point, :digits(30)) catch BadPoint(e) { "--at: {e.reason}" }
  if Refusal.from_name(rounded) is not none or rounded.starts_with("--at") {
    expect exact == rounded
  } else if exact != "not_a_fraction" {
    expect Refusal.from_name(exact) is none and value_at("x", 0, exact, :digits(30)) == rounded
  }
}

test "what follows from the sign of an inexact value is only exact where any value would be" {
  sign = settled_by_sign[each(0..settled_by_sign.size)]
  for (text, expected) in [
    ("#", "not_a_fraction"),
    ("# + x", "not_a_fraction"),
    ("cos(#)", "not_a_fraction"),
    ("(-1)^(#)", "not_a_fraction"),
    ("2^(#)", "not_a_fraction"),
    ("x*(-1)^(#)", "0"),
    ("((-1)^(#))^x", "1"),
    ("(x + 1)^((-1)^(#))", "1"),
    ("x^(2 + (-1)^(#))", "0"),
    ("x^(1 - abs((-1)^(#)))", "not_a_fraction"),
  ] {
    expect value_at(text.replace("#", sign), 0, "0", :exact) == expected
  }

  expect value_at("x", 0, sign, :exact) == "not_a_fraction"
}

test "1 to the power of an inexact sign is exact, and so is a sum with it" {
  expect value_at("(x+1)^((-1)^sign(pi))+x*sin(1)+1/3", 0, "0", :exact) == "4/3"
}
