// The text that the engineer reads.
import printf
import ./inspections { Inspection }
import ./stretches { Millimetres }

pub fn heading(series: [Inspection], tolerance: Millimetres) -> Text {
  require series.size > 0

  first = series[0]
  last = series[series.size - 1]
  dates = if series.size == 1 { "on {first.date}" } else { "from {first.date} to {last.date}" }
  bridge = printf.replace_control_chars(last.bridge)
  "{bridge}: {series.size.with_noun("inspection")} {dates}, tolerance {tolerance} mm\n"
}
