// Reading which watch someone asked for.
import unicode
import ./dealer { Level, Number }
import ./scenarios { Scenario }

// Why some text names no watch.
pub table Refusal | reason: Str {
  blank           | "A number is needed, from 1 to 999."
  not_whole       | "A watch's number is a whole number, from 1 to 999."
  out_of_range    | "The numbers only go from 1 to 999."
  unknown         | "A link names forenoon, ferry-hour or fog, or light, busy or murky and a number, as in busy-417."
}

pub fn read_number(text: Str) -> Number {
  digits = unicode.trim(text)
  if digits.is_empty() { fail Refusal.blank }
  if not digits.bytes.all(c => c.is_digit()) { fail Refusal.not_whole }
  number = digits.parse_digits(10) else fail Refusal.out_of_range
  Number.of(number) else fail Refusal.out_of_range
}

// What an address calls the watch.
pub fn link_name(watch: Scenario) -> Text { watch.title().lower_ascii().replace(" ", "-") }

pub fn read_link(text: Str) -> Scenario {
  name = text.lower_ascii()
  if scenarios.named.first_where(watch => link_name(watch) == name) is some(watch) { return watch }
  (level_name, number) = name.cut('-')
  level = Level.from_name(level_name) else fail Refusal.unknown
  :numbered(level, read_number(number else ""))
}
