// How the summary and every view print a temperature.
import ./thermal { Celsius }

pub fn text(temperature: Celsius) -> Text {
  printed = temperature.to_fixed(1)
  if printed == "-0.0" { "0.0" } else { printed }
}

// The number that a reader of `text` sees.
pub fn as_printed(temperature: Celsius) -> F64 {
  text(temperature).to_float() else panic("a temperature prints as a number")
}
