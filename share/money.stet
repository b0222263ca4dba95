// Sums of złoty and grosze, as they're typed and shown.
import unicode

pub type Zloty = Decimal(2)

// A price, an award or a payment.
pub type Amount = Zloty where 0.01 <= it <= 100_000_000

// A form shows the message that follows the `where`.
pub type TypedAmount = Text
  where parse(it) is not none, "Enter an amount from 0,01 to 100 000 000,00, such as 12 400,50."

pub fn amount_of(typed: TypedAmount) -> Amount {
  parse(typed) else panic("its type says that it's an amount")
}

pub fn as_typed(amount: Amount) -> TypedAmount {
  TypedAmount.of(figures(amount)) else panic("an amount reads back from its figures")
}

// A comma or a point is always the decimal one, so "12.400" is refused, and not guessed at.
pub fn parse(typed: Str) -> Amount? {
  compact = unicode.split_where(typed, it => it.is_space()).join("").replace(".", ",")
  (whole, after_comma) = compact.cut(',')
  decimals = after_comma else ""
  if decimals.size > 2 { return none }
  Amount.of(Zloty.units(try "{whole}{decimals}{"0".repeat(2 - decimals.size)}".parse_digits(10)))
}

fn figures(sum: Zloty) -> Text {
  "{(sum.units / 100).with_commas().replace(",", " ")},{(sum.units % 100).zero_pad(2)}"
}

pub fn text(sum: Zloty) -> Text { "{figures(sum)} zł" }
