import ./printer

fn reprinted(text: Str) -> Text {
  var heap = Heap(1000, collects_always: true)
  root = parse(edit heap, text)
  expect heap.mark() == Handle(1)  // Nothing else is kept alive.
  printer.write(formula.read(heap, root), 1000)
}

test reprinted {
  "1 + 2*3 - 4/8"                         => "13/2"
  "8 - 3 - 2"                             => "3"
  "8/4/2"                                 => "1"
  "2^3^2"                                 => "512"
  "-2^2"                                  => "-4"
  "(-2)^2"                                => "4"
  "2^-1*6"                                => "3"
  " + - - x "                             => "x"
  "0.25 + .5 + 1."                        => "7/4"
  "1.5e-3*x + 2e+2"                       => "3*x/2000 + 200"
  "9^9^9"                                 => "9^387420489"
  "x - (pi - e)"                          => "x - (pi - e)"
  "e^x/sqrt(x)"                           => "exp(x)/sqrt(x)"
  "ln(e^x) + cos(0)"                      => "x + 1"
  "sin (x)^2*(x + 1)^-.3"                 => "sin(x)^2/(x + 1)^(3/10)"
  "abs(-3/4) + abs(2) + abs(0)"           => "11/4"
  "sign(-1e30) + 2*sign(1e-30) + sign(0)" => "1"
  "abs(-1e20)*sign(-x)"                   => "100000000000000000000*sign(-x)"
  "(1/2)^x/x^x"                           => "(1/2)^x/x^x"
}

fn refusal(text: Str) -> Text {
  var heap = Heap(1000)
  _ = parse(edit heap, text) catch scan.ParseError(e) { return "{e.column}: {e.message}" }
  "accepted"
}

test refusal {
  ""       => "1: expected a number, a name or ("
  "x + *"  => "5: expected a number, a name or ("
  "."      => "1: expected a number, a name or ("
  "sin()"  => "5: expected a number, a name or ("
  "2x"     => "2: expected one of + - * / ^"
  "x é"    => "3: expected one of + - * / ^"
  "2e"     => "3: expected an exponent"
  "sin x"  => "5: expected ("
  "(x"     => "3: expected )"
  "x)"     => "2: this ) closes nothing"
  "log(x)" => "1: log isn't one of x pi e sqrt sin cos tan asin acos atan sinh cosh tanh exp ln abs sign"
}
