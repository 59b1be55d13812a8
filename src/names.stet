// The names of variables. Two spellings of the same letters, such as x1 and x_1, or theta and θ,
// are read as one name. Letters of different alphabets stay apart, even if they look alike.
import unicode

pub data Name { base: Text, subscript: Text = "" }

Name is Shown {
  fn text(self) -> Text {
    if @subscript.is_empty() { @base } else { "{@base}_{@subscript}" }
  }
}

const greek_words = """
  alpha beta gamma delta epsilon zeta eta theta iota kappa lambda mu nu xi omicron pi rho sigma tau
  upsilon phi chi psi omega
  """
const greek_letters = "αβγδεζηθικλμνξοπρστυφχψω"

// Each Greek letter by the word that spells it, such as θ by theta and Θ by Theta.
fn greek_letters_by_word() -> Map<Text, Text> {
  var found = Map<Text, Text>()
  for index, word in greek_words.words().list() {
    letter = "{greek_letters.char_list()[index]}"
    found[word] = letter
    found[word[..1].upper_ascii() + word[1..]] = unicode.upper(letter)
  }

  found
}

const letter_by_word: Map<Text, Text> = greek_letters_by_word()
const word_by_letter: Map<Text, Text> = Map.of_pairs(letter_by_word.map((word, c) => (c, word)))

fn with_greek(word: Str) -> Text { letter_by_word.get(word) else word }

// A base or a subscript as it's shown, and then spelled out, if it's a Greek letter.
fn spellings_of(part: Str) -> List<Text> {
  (letters, primes) = unicode.split_prefix_where(part, c => c != '′')
  if word_by_letter.get(letters) is some(word) { [part, word + primes] } else { [part] }
}

// The name as it's shown, and then with each choice of its Greek letters spelled out.
pub fn Name.spellings(self) -> List<Text> {
  spellings_of(@base).flat_map(base => {
    spellings_of(@subscript).map(subscript => "{Name { base, subscript }}")
  })
}

// Whether it has two or more letters, with those in its subscript.
pub fn Name.is_word(self) -> Bool { "{self}".char_list().count(c => unicode.is_letter(c)) > 1 }

// Unicode has some letters twice: an equation editor writes italics, and a keyboard's µ is the
// micro sign. NFKC can't be used on the whole name, since it would also merge ϕ with φ, or ℓ with
// l.
fn plain_letter(c: Char) -> Text {
  match c {
    '\u{b5}' | 'ℎ' | '𝐴'..='𝑧' | '𝛢'..='𝜔' => unicode.nfkc("{c}")
    '𝜖'..='𝜛' => "{"ϵϑϰϕϱϖ".char_list()[Int(c) - Int('𝜖')]}"
    else => "{c}"
  }
}

fn is_visible_letter(c: Char) -> Bool {
  unicode.is_letter(c) and not unicode.is_default_ignorable(c)
}

// A name is letters, which may be followed by primes, and then by a subscript: either digits, or _
// and letters or digits.
pub fn parse(word: Str) -> Name? {
  composed = unicode.nfc(word.char_list().map(c => plain_letter(c)).join(""))
  (letters, after_letters) = unicode.split_prefix_where(composed, c => is_visible_letter(c))
  (primes, rest) = unicode.split_prefix_where(after_letters, c => c == '\'' or c == '′')
  if letters.is_empty() { return none }

  base = with_greek(letters) + "′".repeat(primes.char_count())
  if rest.bytes.all(byte => byte.is_digit()) { return Name { base, subscript: rest } }

  subscript = try rest.strip_prefix("_")
  is_valid = subscript.char_list().all(c => is_visible_letter(c) or c.is_digit())
  if subscript.is_empty() or not is_valid { return none }
  Name { base, subscript: with_greek(subscript) }
}

test "spellings that look alike are one name" {
  expect parse("x1") == Name { base: "x", subscript: "1" }
  expect parse("x_1") == parse("x1")
  expect parse("theta") == Name { base: "θ" }
  expect parse("Omega") == Name { base: "Ω" }
  expect parse("v_phi") == Name { base: "v", subscript: "φ" }
  expect parse("x'") == parse("x′")
  expect parse("e\u{301}") == parse("é")
}

test "names that differ by case, a prime or a letter stay apart" {
  expect parse("X") != parse("x")
  expect parse("x'") != parse("x")
  expect parse("thetas") == Name { base: "thetas" }
}

test "what isn't a name is refused" {
  expect parse(each("", "2x", "x_", "_x", "x2y", "x_1_2", "f(x)", "x+y", "<b>", "'")) is none
}
