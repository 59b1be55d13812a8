// Each letter as an equation editor or a keyboard's µ key gives it, and below that, the plain one.
const styled_letters = """
  𝐴𝐵𝐶𝐷𝐸𝐹𝐺𝐻𝐼𝐽𝐾𝐿𝑀𝑁𝑂𝑃𝑄𝑅𝑆𝑇𝑈𝑉𝑊𝑋𝑌𝑍 𝑎𝑏𝑐𝑑𝑒𝑓𝑔ℎ𝑖𝑗𝑘𝑙𝑚𝑛𝑜𝑝𝑞𝑟𝑠𝑡𝑢𝑣𝑤𝑥𝑦𝑧 \u{b5}
  𝛢𝛣𝛤𝛥𝛦𝛧𝛨𝛩𝛪𝛫𝛬𝛭𝛮𝛯𝛰𝛱𝛲𝛳𝛴𝛵𝛶𝛷𝛸𝛹𝛺 𝛼𝛽𝛾𝛿𝜀𝜁𝜂𝜃𝜄𝜅𝜆𝜇𝜈𝜉𝜊𝜋𝜌𝜍𝜎𝜏𝜐𝜑𝜒𝜓𝜔 𝜖𝜗𝜘𝜙𝜚𝜛
  """
const plain_letters = """
  ABCDEFGHIJKLMNOPQRSTUVWXYZ abcdefghijklmnopqrstuvwxyz μ
  ΑΒΓΔΕΖΗΘΙΚΛΜΝΞΟΠΡΘΣΤΥΦΧΨΩ αβγδεζηθικλμνξοπρςστυφχψω ϵϑϰϕϱϖ
  """

test "every letter is read as the one that the worksheet shows, and no others are merged" {
  set_time_limit(120s)
  styled = styled_letters.char_list()
  plain = plain_letters.char_list()
  for code in 0..0x20000 {
    c = Char.of(u32(code)) else continue
    if not unicode.is_letter(c) { continue }
    shown = if styled.find(c) is some(at) { "{plain[at]}" } else { unicode.nfc("{c}") }
    if unicode.is_default_ignorable(c) {
      expect parse("x{c}") is none and parse("x_{c}") is none
    } else if shown.char_count() == 1 {
      expect parse("{c}_{c}") == Name { base: shown, subscript: shown }
    }
  }
}
