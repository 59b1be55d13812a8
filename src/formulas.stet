// Reads what stands on the right of an =.
import scan
import unicode
import ./expressions { Expression }
import ./names { Name }

const most_characters = 200

pub type Malformed =
  | too_long
  | missing_times(before: Text, after: Text)
  | unknown_function(Text)
  | bare_function(Text)
  | not_a_name(Text)
  | not_a_number(Text)
  | unexpected(Text)
  | unfinished
  | unclosed

Malformed is Shown {
  fn text(self) -> Text {
    match self {
      :too_long => "a formula or value may have only {most_characters} characters"
      :missing_times(before, after) =>
        "nothing joins '{before}' and '{after}'; put * between them if they're multiplied"
      :unknown_function(word) => "'{word}' isn't one of the functions "
        + "{expressions.Function.all.map(each => each.name).join(", ")}; put * after it to multiply"
      :bare_function(word) => "{word} is a function, and needs parentheses, as in {word}(x)"
      :not_a_name(word) =>
        "'{word}' can't be a variable's name; put * between the parts of a product"
      :not_a_number(word) => "'{word}' isn't a decimal number"
      :unexpected(rest) => "the formula can't be read from '{rest}' on"
      :unfinished => "the formula ends too soon"
      :unclosed => "the formula has a ( with no )"
    }
  }
}

fn is_in_number(c: Char) -> Bool { c is '0'..='9' | '.' }

// `names.parse` decides whether these make a name.
fn is_in_word(c: Char) -> Bool {
  not c.is_space() and c is not '(' | ')' | '*' | '+' | '-' | '/' | '^'
}

type Reader { text: Str, input: scan.Scanner, names: List<Name> = [] }

fn Reader.peek(edit self) -> Char? {
  _ = @input.eat_chars_while(c => c.is_space())
  @input.peek()
}

fn Reader.eat(edit self, symbol: Str) -> Bool { @peek() is not none and @input.eat(symbol) }

fn Reader.rest(self) -> Text { @text[@input.offset()..] }

fn Reader.sum(edit self) -> Expression {
  var whole = @product()
  loop {
    if @eat("+") {
      whole = :sum(whole, @product())
    } else if @eat("-") {
      whole = :difference(whole, @product())
    } else {
      return whole
    }
  }
}

fn Reader.product(edit self) -> Expression {
  var whole = @signed()
  loop {
    if @eat("*") {
      whole = :product(whole, @signed())
    } else if @eat("/") {
      whole = :quotient(whole, @signed())
    } else if @peek() is some(c) and (c == '(' or is_in_number(c) or unicode.is_letter(c)) {
      fail Malformed.missing_times(unicode.trim(@input.text_since(0)), @rest())
    } else {
      return whole
    }
  }
}

fn Reader.signed(edit self) -> Expression {
  if @eat("-") { return :negative(@signed()) }
  if @eat("+") { return @signed() }
  base = @operand()
  if @eat("^") { :power(base, @signed()) } else { base }
}

// Reads what follows a (.
fn Reader.enclosed(edit self) -> Expression {
  inner = @sum()
  if @peek() is none { fail Malformed.unclosed }
  if not @eat(")") { fail Malformed.unexpected(@rest()) }
  inner
}

fn Reader.operand(edit self) -> Expression {
  if @eat("(") { return @enclosed() }
  first = @peek() else fail Malformed.unfinished
  if unicode.is_letter(first) { return @named() }
  if not is_in_number(first) { fail Malformed.unexpected(@rest()) }

  digits = @input.eat_chars_while(c => is_in_number(c))
  if digits == "." or digits.count(".") > 1 { fail Malformed.not_a_number(digits) }
  :number(digits)
}

fn Reader.named(edit self) -> Expression {
  word: Text = @input.eat_chars_while(c => is_in_word(c))
  name = names.parse(word) else fail Malformed.not_a_name(word)
  if expressions.named_number_called(name) is some(named) { return :named_number(named) }
  if expressions.function_called(name) is some(function) {
    if not @eat("(") { fail Malformed.bare_function(word) }
    return :call(function, @enclosed())
  }

  if @peek() == '(' { fail Malformed.unknown_function(word) }
  @names.push_unique(name)
  :name(name)
}

fn read_all(text: Str) -> (Expression, List<Name>) {
  var reader = Reader { text, input: scan.new(text) }
  whole = reader.sum()
  if reader.peek() is not none { fail Malformed.unexpected(reader.rest()) }
  (whole, reader.names)
}

// Text that has been read without a mistake. Its tree is made again when it's needed, since that's
// a hundred times as large, and a list may have a million of them.
pub type Formula {
  pub readonly text: Text,
  pub readonly names: List<Name>,  // its variables and constants, in order of first appearance
}

pub fn parse(written: Str) -> Formula {
  text = unicode.trim(written)
  if text.char_count() > most_characters { fail Malformed.too_long }
  Formula { text, names: read_all(text).1 }
}

pub fn Formula.expression(self) -> Expression {
  (whole, _) = read_all(@text) catch _ { panic("a formula has been read once already") }
  whole
}

// The formula as it would be with these values typed in, however long that is.
pub fn Formula.with_values(self, known: Map<Name, Expression>) -> Formula {
  Formula {
    text: "{@expression().replacing(known)}",
    names: @names.filter(name => not known.has(name)),
  }
}
