fn shown(typed: Str) -> Text { parse(typed).map(it => text(it)) else "refused" }

expect shown("12400") == "12 400,00 zł"
expect shown("12 400,5") == "12 400,50 zł" and shown("12400.50") == "12 400,50 zł"
expect shown("0,01") == "0,01 zł" and shown("100 000 000") == "100 000 000,00 zł"
expect shown("3000,") == "3 000,00 zł" and shown(",5") == "0,50 zł"
expect text(0) == "0,00 zł"

test "any spaces are ignored, such as those that come with a pasted amount" {
  space = each(" ", "  ", "\t", "\u{a0}", "\u{2009}", "\u{202f}")
  expect shown("{space}1{space}2{space}400{space},0{space}5{space}") == "12 400,05 zł"
}

test "text that isn't an amount from 0,01 to 100 000 000,00 is refused" {
  for typed in [
    "0", "-5", "12.400", "12,400.50", "1e3", "100 000 000,01", "", " ", ",", "0,00", "+5", "5,-1",
    "5,+", "1,,", "1_000", "0x10", "5 zł", "٥", "92233720368547758,08", "18446744073709551617",
  ] {
    expect shown(typed) == "refused"
  }
}

test "an amount reads back from how it's shown" (amount: Amount) {
  expect parse(figures(amount)) == amount and parse("{amount}") == amount
}
