// Callers write microliters, millimeters and nanograms, and the robot counts thousandths of those.

type Thousandths = Decimal(3)

// Returns none for a number with finer digits than the robot counts, so that nothing is rounded.
pub fn parse_thousandths(word: Str) -> Int? { Thousandths.read(word)?.units }

pub fn format_thousandths(count: Int) -> Text {
  Thousandths.units(count).text().without_trailing_zeros()
}

expect parse_thousandths("12.5") == 12_500 and parse_thousandths("0.0005") is none
expect format_thousandths(12_500) == "12.5" and format_thousandths(100_000) == "100"
