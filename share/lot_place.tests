// What comes along with a name that's typed in a hurry, or pasted from a catalog.
const unseen: [Str] = [
  " ",
  "\t",
  "\n",
  "\u{a0}",
  "\u{ad}",
  "\u{2009}",
  "\u{200b}",
  "\u{200e}",
  "\u{202f}",
  "\u{feff}",
]

type Unseen = Int where 0 <= it < 10
data Slip { position: u8, character: Unseen }

fn with_slips(letters: [Str], slips: [Slip]) -> Text {
  var pieces = letters.map(it => Text(it))
  for slip in slips {
    pieces.insert(Int(slip.position) % (pieces.size + 1), Text(unseen[slip.character]))
  }

  pieces.join("")
}

fn heading_of(sale: Str, number: Str) -> Heading {
  Heading { sale, held_on: time.Date { year: 2027, month: 2, day: 18 }, number, title: "Patrol" }
}

fn place_named(sale: Str, number: Str) -> (time.Date, Text, Text) {
  place_of(heading_of(sale, number))
}

test "spaces and invisible characters never make another lot, and a visible one always does" (
  in_sale: [Slip; 3],
  in_number: [Slip; 3],
) {
  // The first letter is a Z and a dot, which a slip can part.
  sale = with_slips(["Z", "\u{307}", "a", "k", "2"], in_sale)
  number = with_slips(["1", "4", "a"], in_number)
  expect place_named(sale, number) == place_named("ŻAK 2", "14A")
  for (other_sale, other_number) in [("ZAK 2", "14A"), ("ŻAK 3", "14A"), ("ŻAK 2", "1/4A")] {
    expect place_named(sale, number) != place_named(other_sale, other_number)
  }
}

type Zeros = Int where 0 <= it <= 3
data Typed { zeros: Zeros, value: u8, has_letter: Bool, slips: [Slip; 1] }

fn Typed.heading(self) -> Heading {
  text = "{"0".repeat(@zeros)}{@value}{if @has_letter { "A" } else { "" }}"
  number = with_slips(List.filled_by(text.size, i => text[i..i + 1]), @slips)
  heading_of("Sztuka Dawna", number)
}

test "two lot numbers are one just when they have the same value and letter" (
  one: Typed,
  other: Typed,
) {
  for value in [other.value, one.value, one.value *% 10] {
    is_same = one.value == value and one.has_letter == other.has_letter
    (first, second) = (one.heading(), Typed { ..other, value }.heading())
    expect (place_of(first) == place_of(second)) == is_same
    expect have_same_day_and_number(first, second) == is_same
  }
}

test "namesakes have the same digits, and a number without any has to be the same number" {
  for (one, other, is_alike) in [
    ("14", "poz. 0014", true),
    ("14", "1/4", true),
    ("nr 0", "00", true),
    ("A", "0a", true),
    ("A", "B", false),
    ("A", "0", false),
    ("A", "14A", false),
    ("104", "14", false),
  ] {
    (first, second) = (heading_of("Grafika", one), heading_of("Sztuka Dawna", other))
    expect are_namesakes(first, second) == is_alike and are_namesakes(second, first) == is_alike
  }
}
