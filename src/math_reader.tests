// Reads drawn mathematics back as it would be typed, from just where its marks are.
import ./drawing { Drawing, Mark }

type Look = word(Text) | bar | root | open | close

// `y` is a word's middle, a bar's height, or the top of a parenthesis or a root.
data Sign { look: Look, left: Int, right: Int, y: Int }

fn sign_of(mark: Mark, all: [Mark]) -> Sign? {
  match mark {
    :lettering(word) => Sign {
      look: :word(word.text),
      left: word.start.x,
      right: word.start.x + word.width,
      y: word.start.y - word.size / 3,
    }
    :curve([from, _, _, to], _) if from.y == to.y => {
      is_root =
        all.any(other => other is :curve([start, _, _, end], _) and end == from and start.y > end.y)
      Sign { look: if is_root { :root } else { :bar }, left: from.x, right: to.x, y: from.y }
    }
    :curve([from, belly, _, to], _) if from.x == to.x => Sign {
      look: if belly.x < from.x { :open } else { :close },
      left: from.x,
      right: from.x,
      y: from.y,
    }
    else => none
  }
}

// Reads the first sign with all that it encloses. Returns that, its axis and how many signs it
// took.
fn read_unit(signs: [Sign]) -> (Text, Int, Int) {
  first = signs[0]
  within = signs[1..].filter(sign => sign.left < first.right)
  match first.look {
    :word(text) => (text, first.y, 1)
    :bar => {
      above = read_row(within.filter(sign => sign.y < first.y)).0
      below = read_row(within.filter(sign => sign.y > first.y)).0
      ("(({above})/({below}))", first.y, within.size + 1)
    }
    :root => {
      (inner, axis) = read_row(within)
      ("sqrt({inner})", axis, within.size + 1)
    }
    :open => {
      var end = 0, depth = 1
      while depth > 0 {
        end += 1
        if signs[end].y == first.y and signs[end].look == :open { depth += 1 }
        if signs[end].y == first.y and signs[end].look == :close { depth -= 1 }
      }

      (inner, axis) = read_row(signs[1..end])
      ("({inner})", axis, end + 1)
    }
    :close => panic("a parenthesis closes nothing")
  }
}

const functions: List<Text> = ["sin", "cos", "tan", "atan", "exp", "ln"]
const operators: List<Text> = ["+", "−", "×", "·", "/", "="]

fn is_digits(text: Str) -> Bool { text.bytes.all(byte => byte is '0'..='9' | '.') }

// The signs go from left to right. Returns their text and their axis.
fn read_row(signs: [Sign]) -> (Text, Int) {
  axis = read_unit(signs).1
  var text = "", at = 0, last = "("

  // In sin²(x), the power waits for the parentheses to close.
  var waiting = List<(Int, Text)>()
  while at < signs.size {
    start = at
    while at < signs.size and read_unit(signs[at..]).1 < axis - 2 { at += read_unit(signs[at..]).2 }
    if at > start {
      power = "^({read_row(signs[start..at]).0})"
      if functions.has(last) {
        waiting.push((text.count("(") - text.count(")"), power))
      } else {
        text.add(power)
      }

      if not functions.has(last) { last = ")" }
      continue
    }

    (unit, y, count) = read_unit(signs[at..])
    at += count
    if y > axis + 2 {
      text.add("_{unit}")
      continue
    }

    if is_digits(last) and (is_digits(unit) or signs[start].look == :bar) {
      panic("{last} runs into {unit}")
    }

    ends = last != "(" and not operators.has(last) and not functions.has(last)
    if ends and unit != ")" and not operators.has(unit) { text.add("*") }
    text.add(unit.replace("−", "-").replace("×", "*").replace("·", "*"))
    last = unit
    if waiting.last() is some((depth, power)) and depth == text.count("(") - text.count(")") {
      text.add(power)
      _ = waiting.pop()
    }
  }

  (text, axis)
}

// The picture has to be one line.
pub fn typed(picture: Drawing) -> Text {
  read_row(
    picture.marks.filter_map(mark => sign_of(mark, picture.marks)).sorted_by(sign => sign.left)
  ).0
}
