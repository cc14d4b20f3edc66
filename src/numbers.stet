// Amounts and rates, and how they're typed and shown. Both follow Brazilian usage, as in 1.234,56.
import big { Integer }
import ./fraction { Fraction }

pub type Reais = Decimal(2)
pub type Percent = Decimal(6)

pub type Money = Reais where it >= 0
pub type Rate = Percent where it >= 0
pub type Reduction = Percent where 0 <= it <= 100

// 100%, in a Rate's units.
pub const full_rate = 100_000_000

// A share is the product of three percentages, each in a Rate's units. This is a share of 100%.
pub spec fn full_share_units() -> Int { full_rate * full_rate * full_rate }

pub fn full_share() -> Integer {
  claim result.value() == full_share_units()

  Integer.from_int(full_rate * full_rate).mul_int(full_rate)
}

// How many places a share has, as a percentage.
const share_places = 22

// How many places of a real are shown for an amount that hasn't been rounded.
const exact_places = 6

// Reads 1234,56 or 1.234,56 or 1234.56. No amount has three places, so 1.234 has a thousands mark.
pub fn read_money(typed: Str) -> Money? {
  (integer_part, centavos) = typed.trim().cut(',')
  digits = integer_part.replace(".", "")
  is_grouped = not integer_part.starts_with("0") and grouped(digits) == integer_part
  reais = if is_grouped { digits } else { integer_part }
  plain = if centavos is some(places) { "{reais}.{places}" } else { reais }
  if plain.cut('.').1 is some(places) and places.size > 2 { return none }
  if not is_plain_number(plain) { return none }
  Money.of(try Reais.read(plain))
}

// Reads a percentage, such as 7,6 or 7.6%.
pub fn read_rate(typed: Str) -> Rate? {
  plain = typed.trim().trim_suffix("%").trim().replace(",", ".")
  if not is_plain_number(plain) { return none }
  Rate.of(try Percent.read(plain))
}

// A Decimal would also read a sign or an exponent, which here can only be a slip of the finger.
fn is_plain_number(text: Str) -> Bool { text.bytes.all(byte => byte.is_digit() or byte == '.') }

fn grouped(digits: Str) -> Text { digits.with_commas().replace(",", ".") }

// Shows a number that counts in units of the last of its `places`.
fn with_places(units: Integer, places: Size) -> Text {
  digits = units.abs().decimal().pad_start(places + 1, '0')
  point = digits.size - places
  sign = if units.negative { "-" } else { "" }
  "{sign}{grouped(digits[..point])},{digits[point..]}"
}

pub fn show_centavos(centavos: Integer) -> Text { with_places(centavos, 2) }

pub fn show_money(amount: Money) -> Text { show_centavos(Integer.from_int(amount.units)) }

// Shows a difference with its sign, or nothing if there's none.
pub fn show_change(centavos: Integer) -> Text {
  match centavos.sign() {
    0 => ""
    1 => "+{show_centavos(centavos)}"
    else => show_centavos(centavos)
  }
}

pub fn show_rate(rate: Rate) -> Text { "{rate.text().without_trailing_zeros().replace(".", ",")}%" }

pub fn show_share(share: Integer) -> Text {
  var shown = with_places(share, share_places).replace(".", "")
  while shown.ends_with("0") { _ = shown.pop() }
  "{shown.trim_suffix(",")}%"
}

// Shows an exact number of centavos in reais. If there are more places than fit, the rest are cut
// off, and not rounded, and an ellipsis says so.
pub fn show_exact(centavos: Fraction) -> Text {
  units = centavos.scaled(10.pow(exact_places - 2), 1)
  var shown = with_places(units.rounded(:down), exact_places)
  if not units.is_integer() { return "{shown}…" }

  for _ in 2..exact_places {
    if shown.ends_with("0") { _ = shown.pop() }
  }

  shown
}

// Like `show_exact`, but an amount that was cut off is followed by its fraction.
pub fn show_in_full(centavos: Fraction) -> Text {
  shown = show_exact(centavos)
  if not shown.ends_with("…") { return shown }

  reais = centavos.scaled(1, 100)
  "{shown} (exactly {reais.numerator}/{reais.denominator})"
}
