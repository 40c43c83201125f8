// Reading which watch someone asked for.
import unicode
import ./dealer { Number }

// Why some text isn't a watch's number.
pub table Refusal | reason: Str {
  blank           | "A number is needed, from 1 to 999."
  not_whole       | "A watch's number is a whole number, from 1 to 999."
  out_of_range    | "The numbers only go from 1 to 999."
}

pub fn read_number(text: Str) -> Number {
  digits = unicode.trim(text)
  if digits.is_empty() { fail Refusal.blank }
  if not digits.bytes.all(c => c.is_digit()) { fail Refusal.not_whole }
  number = digits.parse_digits(10) else fail Refusal.out_of_range
  Number.of(number) else fail Refusal.out_of_range
}
