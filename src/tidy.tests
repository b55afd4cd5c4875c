import ./cell { Cell }
import ./derivative
import ./heap { Heap }
import ./parser

fn tidied(text: Str, order: Size) -> Text {
  var heap = Heap(100_000)
  root = derivative.repeatedly(edit heap, parser.parse(edit heap, text), order)
  result = formula.read(heap, root)
  printer.write(tidy(result) else result, 1000)
}

test tidied {
  "x^2*exp(x)", 20                 => "380*exp(x) + 40*x*exp(x) + x^2*exp(x)"
  "sin(x)*exp(x)", 4               => "-4*sin(x)*exp(x)"
  "(sin(x)*exp(x))^2", 8           => "2176*sin(x)^2*exp(x)^2 - 1920*exp(x)^2*cos(x)^2"
  "exp(x^2)", 4                    => "12*exp(x^2) + 48*x^2*exp(x^2) + 16*x^4*exp(x^2)"
  "tan(x)", 3                      => "2 + 8*tan(x)^2 + 6*tan(x)^4"
  "(x + 1)^2 - (x^2 + 1) - 2*x", 0 => "0"
  "x*sqrt(2)*sqrt(2)", 0           => "2*x"
  "(x + 1)^8", 1                   => "8*(x + 1)^7"
}

test "counts that overflow an Int are still gathered exactly" {
  expect tidied("9223372036854775807*(x + pi) + (x + 1) - 9223372036854775807*(pi + 1)", 0)
    == "-9223372036854775806 + 9223372036854775808*x"
  expect tidied("4294967296*(4294967296*(x + pi) + 1) - 18446744073709551616*pi", 0)
    == "4294967296 + 18446744073709551616*x"
}

test "a power of an enormous part doesn't have to be written out" {
  var huge = Formula { cells: [Cell(:x)], root: 0 }
  for _ in 0..100 { huge.root = huge.add(:sum, huge.root, huge.root) }
  huge.root = huge.add(:power, huge.root, huge.add_number(fraction.half()))
  expect tidy(huge) is none
}

test "a formula with too many terms is left as it is" {
  var heap = Heap(100_000)
  root = derivative.repeatedly(edit heap, parser.parse(edit heap, "sin(sin(sin(x)))"), 20)
  large = formula.read(heap, root)
  expect tidy(large) is none
}
