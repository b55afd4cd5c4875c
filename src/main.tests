// These tests run the real main on a simulated machine. Those of the rules for --at are in rules/,
// and use the helpers here.
import server/scenarios { CommandResult, run_command }

pub fn with_tool(scene: fn()) { scenarios.run(main, autostart: false, scene) }

pub fn printed(line: Str) -> CommandResult { CommandResult { stdout: "{line}\n" } }

pub fn refused(exit_code: u8, message: Str) -> CommandResult {
  CommandResult { exit_code, stderr: "derive: {message}\n" }
}

// What `--at` shows, with any `form` of true value, or else the name of its refusal.
pub fn value_at(
  text: Str,
  order: Size,
  at: Str,
  form: Form? = none,
  take heap: Heap = Heap(100_000),
) -> Text {
  options = Options {
    formula: cli.AnyText(text),
    order,
    at: cli.AnyText(at),
    digits: if form is some(:digits(count)) { count } else { none },
    exact: form is some(:exact),
    collect_always: false,
    stats: false,
  }

  (answer(edit heap, options) catch NoValue(e) { e.name }) catch Refusal(e) { e.name }
}

pub fn is_refused_or_doubted(shown: Str) -> Bool {
  shown.ends_with(" +/- infinity") or NoValue.from_name(shown) is not none
}

test "a derivative is printed, or summarised" with scenarios {
  with_tool(() => {
    expect run_command("x*sin(x)") == printed("sin(x) + x*cos(x)")
    expect run_command("-x^3 -n 2") == printed("-6*x")
    expect run_command("x*exp(x) -n 20") == printed("20*exp(x) + x*exp(x)")
    expect run_command("x^2*exp(x) -n 20 --collect-always")
      == printed("380*exp(x) + 40*x*exp(x) + x^2*exp(x)")
    expect run_command("x+x -n 0") == printed("2*x")
    expect run_command("sin(sin(sin(x))) -n 20 --max-length 0")
      == printed("...\n[cut short: 4,001 distinct parts, and about 10^16 symbols in all]")
  })
}

test "a summary counts a long number's digits" with scenarios {
  with_tool(() => {
    expect run_command("1/x -n 1000 --max-length 20") == printed(
      "40238726007709377354...\n[cut short: 5 distinct parts, and about 10^3 symbols in all]"
    )
    expect run_command("1e-1000 -n 0 --max-length 5")
      == printed("1/100...\n[cut short: 1 distinct part, and about 10^3 symbols in all]")
  })
}

test "a summary counts equal parts once, after like terms are gathered" with scenarios {
  with_tool(() => {
    expect run_command("x^2*(sin(x)+cos(x)+pi)-pi*x^2 -n 0") == printed("x^2*sin(x) + x^2*cos(x)")
    expect run_command("x^2*(sin(x)+cos(x)+pi)-pi*x^2 -n 0 --max-length 5")
      == printed("x^2*s...\n[cut short: 8 distinct parts, and about 10^1 symbols in all]")
    expect run_command("x/sqrt(2)*sin(x)/sqrt(2)+exp(x*sin(x)/2) -n 0 --max-length 10")
      == printed("x*sin(x)/2...\n[cut short: 7 distinct parts, and about 10^1 symbols in all]")
    expect run_command("exp(sin(x)) -n 14 --max-length 0")
      == printed("...\n[cut short: 163 distinct parts, and about 10^3 symbols in all]")
  })
}

test "a derivative is evaluated at a point" with scenarios {
  with_tool(() => {
    expect run_command("sin(x) --at pi/3") == printed("0.5")
    expect run_command("x^3 --at -1.5") == printed("6.75")
    expect run_command("x+10^400 --at 0") == printed("1")
    expect run_command("sin(x) --at pi/2") == printed("6.123233996e-17 +/- 1.1e-15")

    undefined =
      refused(1, "a step of the calculation is undefined, as far as floating point can tell")
    expect run_command("ln(x) --at -1") == undefined
    expect run_command("sqrt(x) --at 0") == undefined
    expect run_command("exp(x) --at 1000")
      == refused(1, "the value, or a step on the way to it, is too large for floating point")
    expect run_command("x --at x") == refused(2, "--at: expected a value that doesn't depend on x")
    expect run_command("x --at 1/0") == refused(2, "--at: division by zero")
    expect run_command("x --at 1,5") == refused(2, "--at: character 2: expected one of + - * / ^")
  })
}

test "a point that's typed with an x is a mistake, whatever else it has" with scenarios {
  with_tool(() => {
    needs_x = refused(2, "--at: expected a value that doesn't depend on x")
    for at in ["x/x", "x-x+1", "x^0", "1+0*sin(x)", "1+0*ln(x)", "1/(x-x)", "1/0+x", "ln(-1)*x"] {
      expect run_command("x^2 --at {at}") == needs_x
    }

    expect run_command("x^2 --at exp(0)") == printed("2")
  })
}

test "each refusal has its message and exit code" with scenarios {
  with_tool(() => {
    expect run_command("1/(x-x)") == refused(1, "division by zero")
    expect run_command("2x") == refused(2, "character 2: expected one of + - * / ^")
    expect run_command("exp(sin(x)) -n 20 --heap 100")
      == refused(3, "the live cells don't fit in a heap of 100; try a larger --heap")
    for bad in ["", "x -n -1", "x --heap 0", "x --heap 1073741825"] {
      result = run_command(bad)
      expect result.exit_code == 2 and result.stdout == ""
    }
  })
}

test "--stats reports the forced collections" with scenarios {
  with_tool(() => {
    expect run_command("sin(x) --collect-always --stats") == CommandResult {
      stdout: "cos(x)\n",
      stderr: "cells allocated: 4\ncells differentiated: 2\ncollections: 7\ncells copied: 15\nmost cells kept: 4\n",
    }
  })
}
