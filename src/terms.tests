import ./helpers { worked_out }
import ./printer

fn Term.described(self, formula: Formula) -> Text {
  sides = [@above, @below].map(
    side => side
      .map(factor => {
        "({printer.write(Formula { ..formula, root: factor.base }, 100)})^{factor.exponent}"
      })
      .join(" ")
  )

  "{@coefficient} [{sides[0]}] [{sides[1]}]"
}

fn split(text: Str) -> Text {
  var splitter = Splitter()
  formula = worked_out(text)
  splitter.terms_of_cell(formula, formula.root).map(term => term.described(formula)).join(", ")
}

test split {
  "-2/3"               => "-2/3 [] []"
  "x + (pi - 2*x^3)"   => "1 [(x)^1] [], 1 [(pi)^1] [], -2 [(x)^3] []"
  "x^x/sqrt(pi)/(5*x)" => "1/5 [(x^x)^1] [(pi)^1/2 (x)^1]"
  "3*(x + 1)*(pi*e)"   => "3 [(x + 1)^1 (pi)^1 (e)^1] []"
}

test "only a base to the power 1 is taken apart" {
  var splitter = Splitter()
  formula = worked_out("2*pi/x")
  factors = [1, -1].map(n => Factor { base: formula.root, exponent: fraction.whole(n) })
  expect splitter.term_of_factors(formula, fraction.whole(3), factors).described(formula)
    == "6 [(pi)^1] [(x)^1 (2*pi/x)^1]"
}
