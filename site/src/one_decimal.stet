// Targets, nudges and HSL's numbers are kept as whole tenths, and written with up to one decimal.

type OneDecimal = Decimal(1)

pub fn tenths_text(tenths: Size) -> Text {
  if tenths % 10 == 0 { "{tenths / 10}" } else { "{tenths / 10}.{tenths % 10}" }
}

// A number with a second decimal is refused, and not rounded.
pub fn parse_tenths(text: Str) -> Int? { OneDecimal.read(text.replace(",", "."))?.units }

expect [0, 2, 45, 70].map(tenths => tenths_text(tenths)) == ["0", "0.2", "4.5", "7"]
