import random
import ./cell { Cell }
import ./helpers { tidied_text, worked_out }

fn tidied(text: Str, order: Size) -> Text { tidied_text(worked_out(text, order), 1000) }

test tidied {
  "x^2*exp(x)", 20                 => "380*exp(x) + 40*x*exp(x) + x^2*exp(x)"
  "sin(x)*exp(x)", 4               => "-4*sin(x)*exp(x)"
  "(sin(x)*exp(x))^2", 8           => "2176*sin(x)^2*exp(x)^2 - 1920*exp(x)^2*cos(x)^2"
  "exp(x^2)", 4                    => "12*exp(x^2) + 48*x^2*exp(x^2) + 16*x^4*exp(x^2)"
  "tan(x)", 3                      => "2 + 8*tan(x)^2 + 6*tan(x)^4"
  "(x + 1)^2 - (x^2 + 1) - 2*x", 0 => "0"
  "x*sqrt(2)*sqrt(2)", 0           => "2*x"
  "(x + 1)^8", 1                   => "8*(x + 1)^7"
}

test "a number that gathering leaves above the bar joins the coefficient, and one below it doesn't" {
  expect tidied("3*sqrt(2*x)*pi*sqrt(2*x)", 0) == "6*x*pi"
  expect tidied("x/3/sqrt(2)*pi/sqrt(2)", 0) == "x*pi/(3*2)"
}

test "counts that overflow an Int are still gathered exactly" {
  expect tidied("9223372036854775807*(x + pi) + (x + 1) - 9223372036854775807*(pi + 1)", 0)
    == "-9223372036854775806 + 9223372036854775808*x"
  expect tidied("4294967296*(4294967296*(x + pi) + 1) - 18446744073709551616*pi", 0)
    == "4294967296 + 18446744073709551616*x"
}

test "a power of an enormous part doesn't have to be written out" {
  var huge = Formula { cells: [Cell(:x)], root: 0 }
  for _ in 0..100 { huge.root = huge.add(:sum, huge.root, huge.root) }
  huge.root = huge.add(:power, huge.root, huge.add_number(fraction.half()))
  expect tidy(huge) is none
}

test "a formula with too many terms is left as it is" {
  expect tidy(worked_out("sin(sin(sin(x)))", 20)) is none
}

// x + x^2 + ... + x^count, in parentheses.
fn powers(count: Int) -> Text { "({List.filled_by(count, k => "x^{k + 1}").join(" + ")})" }

fn gathered(text: Str) -> Text? { printer.write_sum(try tidy(worked_out(text)), 1000) }

test "a step may make 128 terms, and no more" {
  // The second of these makes every count too long for an Int.
  scale = each("1", "100000000000000000000")
  first = "({scale}*{powers(63)} + x^64)"
  expect gathered("{first} + (1 - {scale}*{powers(63)})") == "1 + x^64"
  expect gathered("({first} + pi) + (1 - {scale}*{powers(63)})") is none

  expect gathered("(1 - x)*{powers(64)}") == "x - x^65"
  expect gathered("(1 - x)*{powers(65)}") is none
  expect gathered("(x + pi + e)*{powers(43)} - {powers(43)}*(e + pi + x)") is none
}

test "the 128th term of a sum or a product is gathered like the first" {
  var expander = Expander()
  text = each("{powers(127)} + pi", "{powers(16)}*{powers(8).replace("x", "pi")}")
  terms = (multiply_out(worked_out(text), edit expander) else panic("it's at the cap")).list()
  expect terms.size == 128 and terms.all(term => term.0.is_one())
  expect Set.of(terms.map(term => term.1)).size == 128
}

test gathered {
  "(x + 1)^8 - (1 + x)^8"         => "0"
  "(x + 2^511)^8 - (2^511 + x)^8" => "0"
  "(x + 2^512)^8 - (2^512 + x)^8" => none
  "(x + 1)^9 - (1 + x)^9"         => none
}

test "a gathered result may have a million characters, and no more" {
  doublings = each(17, 18)  // The sine then has 524,290 characters, or 1,048,578.
  var twice = Formula { cells: [Cell(:x)], root: 0 }
  for _ in 0..doublings { twice.root = twice.add(:sum, twice.root, twice.root) }
  sine = twice.add(:call, twice.root)
  twice.root = twice.add(:sum, sine, sine)
  expect (tidy(twice) is not none) == (doublings == 17)
}

test "gathering terms doesn't work out a vast power of a number" {
  var text = "2*x"
  for _ in 0..30 { text = "x*({text})^2" }  // Its coefficient is 2^(2^30).

  // The innermost 11 levels make 2^2048, and the power of that is left as it is.
  expect gathered(text) is some(shown)
    and shown.starts_with("x^{(1 << 19) - 1}*(323170060713110073")
}

test "however powers are nested, gathering terms keeps its numbers short" (seed: u64) {
  layers = ["x*(#)", "(# + 1)", "(#)/3", "1e200*(#)", "(x + # - x)", "(#)*sin(x)"]
  var rng = random.new(seed), text: Text = ["2*x", "x + 3 - x", "x/7 + 1e100"][rng.below(3)]
  for _ in 0..4 {
    text = "({layers[rng.below(layers.size)].replace("#", text)})^{2 + rng.below(7)}"
  }

  var expander = Expander()
  expanded = multiply_out(worked_out(text), edit expander) else return

  // A power may have 4,096 bits, and the simplifier may have put a few of those in front.
  for (coefficient, _) in expanded.list() {
    expect max(coefficient.numerator.bit_length(), coefficient.denominator.bit_length()) <= 4 * 4096
  }
}
