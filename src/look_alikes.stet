// Finds two different names that a reader can't tell apart.
import ./names { Name }

// Each of the `letters` looks like the Latin one at the same place in `twins`.
table Alphabet | title: Str | letters: Str         | twins: Str {
  greek        | "Greek"    | "ΑΒΕΖΗΙΚΜΝΟΡΤΥΧο"    | "ABEZHIKMNOPTYXo"
  cyrillic     | "Cyrillic" | "АВЕКМНОРСТХаеорсух" | "ABEKMHOPCTXaeopcyx"
}

data Twin { alphabet: Alphabet, latin: Char }

const twins: Map<Char, Twin> = Map.of_pairs(Alphabet.all.flat_map(alphabet => {
  (letters, latin) = (alphabet.letters.char_list(), alphabet.twins.char_list())
  List.filled_by(letters.size, at => (letters[at], Twin { alphabet, latin: latin[at] }))
}))

fn in_latin(spelling: Str) -> Text {
  var latin = ""
  for c in spelling.chars { latin.push_char(twins.get(c)?.latin else c) }
  latin
}

// Two spellings that differ only in the alphabets of their letters.
pub data LookAlikes { first: Text, second: Text }

fn with_alphabet(c: Char) -> Text { "{twins.get(c)?.alphabet.title else "Latin"} {c}" }

LookAlikes is Shown {
  fn text(self) -> Text {
    others = @second.char_list()
    var differences = List<Text>()
    for at, c in @first.char_list() {
      if c == others[at] { continue }
      differences.push_unique("{with_alphabet(c)} and {with_alphabet(others[at])}")
    }

    "{@first} and {@second} look alike, but differ in alphabet: {differences.join(", ")}"
  }
}

// A name may be listed more than once. All its spellings count, since "chi" with a Cyrillic c looks
// like χ to the tutor who spelled that out.
pub fn find(listed: [Name]) -> LookAlikes? {
  var seen = Map<Text, Text>()
  for name in listed {
    for spelling in name.spellings() {
      first = seen.get_or_insert(in_latin(spelling), spelling)
      if first != spelling { return LookAlikes { first, second: spelling } }
    }
  }

  none
}
