// --at judges each step that was typed, even one that simplifying removes.
import random
import server/scenarios { run_command }
import /src/algebra { DivisionByZero }
import /src/evaluate { NoValue, evaluate }
import /src/heap { Heap }
import /src/helpers { worked_out }
import /src/main { BadPoint, printed, refused, value_at, with_tool }
import /src/model
import /src/true_value { Form }
import /src/value { Refusal }
import ./drawn { Order, exact_points, vanishing, with_x_as }

test "a step that simplifying removes is still judged" with scenarios {
  with_tool(() => {
    undefined = refused(1, NoValue.undefined.message)
    expect run_command("sqrt(x)*x^(3/2) --at -3") == undefined
    expect run_command("sqrt(x)^2 --at -1") == undefined
    expect run_command("(x-1)^2/(x-1) --at 1") == undefined
    expect run_command("(x-1)^2/(x-1) -n 0 --at 1 --collect-always") == undefined
    expect run_command("x+0*tan(x) --at pi/2") == printed("1 +/- infinity")
    expect run_command("x^2 --at sqrt(-1)^2") == refused(2, "--at: {NoValue.undefined.message}")
    expect run_command("sqrt(x)^2") == printed("1")
  })
}

test "a step that simplifying removes goes by its sign if it has to, and keeps exact numbers" {
  expect value_at("ln(exp(x))+x^(6/3)/(1e30+1-1e30)", 1, "-1000") == "-1999"
  expect value_at("x*exp(x)/exp(x)", 0, "2") == "2"
  expect value_at("x + 0*ln(x^201)", 1, "100") == "1"
  expect value_at("x + 0*ln(x^201)", 1, "-100") == "undefined"
  expect value_at("x + 0/1e-400 + 0^1e-400 + sqrt(0)", 1, "1") == "1"
}

test "a divisor that's always 0 may only be noticed by --at" with scenarios {
  with_tool(() => {
    expect run_command("1/((x+1)-(1+x))") == printed("0")
    expect run_command("1/((x+1)-(1+x)) --at 2") == refused(1, NoValue.undefined.message)
  })
}

test "--exact judges each step by its true value" with scenarios {
  with_tool(() => {
    undefined = Refusal.undefined.message
    for line in [
      "asin(x) -n 0 --at 1+1e-20",
      "sqrt(x)^2 --at -1e-400",
      "x*0^x --at 0",
      "sqrt(x) --at 0",
      "x+(-1e-400)^pi --at 0",
      "tan(pi/2)+ln(x) --at -1",
      "x+asin(1+1e-1025) --at 0",
    ] {
      expect run_command("{line} --exact") == refused(1, undefined)
    }

    expect run_command("x+0*tan(x) --at pi/2 --exact") == refused(1, Refusal.unsettled.message)
    expect run_command("x+0*tan(x) --at pi/2+1e-1990 --exact") == printed("1")
    expect run_command("x --at sqrt(-1)^2 --exact") == refused(2, "--at: {undefined}")
    expect run_command("x --at 0*tan(pi/2) --exact")
      == refused(2, "--at: {Refusal.unsettled.message}")
    expect run_command("x --at 9^9^9 --exact") == refused(2, "--at: {Refusal.out_of_range.message}")
    expect run_command("x --at x/x --exact") == refused(2, "--at: {NoValue.needs_x.message}")
  })
}

test "steps are judged at the point alone, and not beside it" {
  form: Form? = each(none, Form.exact, Form.digits(5))
  expect value_at("x+0*sqrt(-x^2)", 1, "0", form) == "1"
  expect value_at("(-2)^x/(-2)^x", 1, "2", form) == "0"
}

test "a mistake that comes after an undefined step is still reported" with scenarios {
  with_tool(() => {
    expect run_command("sqrt(x)^2+(x --at -1") == refused(2, "character 13: expected )")
    expect run_command("ln(x)+1/0 --at -1") == refused(1, "division by zero")
  })
}

// Returns the model's outcome, once the program has agreed with it.
fn expect_judged_as_typed(seed: u64, order: Order, x: F64) -> model.Outcome {
  tree = model.random_tree(seed)
  (text, outcome) = (tree.written(), tree.outcome(x, order))
  zero = vanishing[random.new(~seed).below(vanishing.size)].replace("#", text)
  shown = value_at(text, order, "{x}") catch DivisionByZero(_) { return :unsure }
  hidden = value_at("exp(x - {x}) + {zero}", order, "{x}")
  match outcome {
    :undefined => expect tree.refusals(x, order).has(shown) and hidden == shown
    :exact(_) | :rounded(_) => expect shown == unjudged_value(text, order, "{x}") and hidden == "1"
    :unsure => {}
  }

  // The point isn't differentiated, whatever the order.
  point = "3 + {with_x_as(zero, "{x}")}"
  as_point = value_at("exp(x - 3)", order, point) catch BadPoint(e) { e.reason }
  match tree.outcome(x, 0) {
    :undefined => expect as_point == NoValue.undefined.message or as_point == "division by zero"
    :exact(_) | :rounded(_) => expect as_point == "1"
    :unsure => {}
  }

  outcome
}

// The derivative's value, whether or not the formula has one.
fn unjudged_value(text: Str, order: Size, at: Str) -> Text {
  x = evaluate(worked_out(at), none)
  result = worked_out(text, order)
  "{evaluate(result, x)}" catch e { e.name }
}

test "there's a value only where each typed step has one" (seed: u64, order: Order) {
  for x in exact_points { _ = expect_judged_as_typed(seed, order, x) }
}

test "the model is sure of most formulas, and finds many undefined" {
  set_time_limit(120s)
  outcomes =
    List.filled_by(1200, k => expect_judged_as_typed(u64(k), k / 6 % 4, exact_points[k % 6]))
  expect outcomes.count(outcome => outcome is :undefined) >= 100
  expect outcomes.count(outcome => outcome is :unsure) <= 200
}

test "there's a true value only where each typed step has one" (seed: u64, order: Order, pick: u8) {
  set_time_limit(120s)
  (tree, x) = (model.random_tree(seed), exact_points[pick % 6])
  hidden = "x^3 + {vanishing[pick / 6 % 4].replace("#", tree.written())}"
  for form in [Form.exact, :digits(5)] {
    shown = value_at(hidden, order, "{x}", form) catch DivisionByZero(_) { return }

    match tree.outcome(x, order) {
      :undefined => expect tree.refusals(x, order).has(shown)
      :exact(_) | :rounded(_) => expect shown == value_at("x^3", order, "{x}", form, Heap(100))
      :unsure => {}
    }
  }
}
