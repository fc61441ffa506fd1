// Measures and wraps text, which SVG doesn't do by itself.
import unicode
import unicode/wrapping

// These fonts all have the widths below.
pub const font_family = "Helvetica, Arial, 'Liberation Sans', sans-serif"

pub table Style | size: Int | is_bold: Bool {
  title         | 40        | true
  subtitle      | 20        | false
  heading       | 19        | true
  name          | 15        | true
  body          | 14        | false
  note          | 13        | false
}

pub fn Style.line_height(self) -> Int { (@size * 5).ceil_div(4) }

// The widths of the characters from ' ' to '~', in thousandths of the font's size.
const regular_widths: List<Int> = [
  278, 278, 355, 556, 556, 889, 667, 191, 333, 333, 389, 584, 278, 333, 278, 278, 556, 556, 556,
  556, 556, 556, 556, 556, 556, 556, 278, 278, 584, 584, 584, 556, 1015, 667, 667, 722, 722, 667,
  611, 778, 722, 278, 500, 667, 556, 833, 722, 778, 667, 778, 722, 667, 611, 722, 667, 944, 667,
  667, 611, 278, 278, 278, 469, 556, 333, 556, 556, 500, 556, 556, 278, 556, 556, 222, 222, 500,
  222, 833, 556, 556, 556, 556, 333, 500, 278, 556, 500, 722, 500, 500, 500, 334, 260, 334, 584,
]

const bold_widths: List<Int> = [
  278, 333, 474, 556, 556, 889, 722, 238, 333, 333, 389, 584, 278, 333, 278, 278, 556, 556, 556,
  556, 556, 556, 556, 556, 556, 556, 333, 333, 584, 584, 584, 611, 975, 722, 722, 722, 722, 667,
  611, 778, 722, 278, 556, 722, 611, 833, 722, 778, 667, 778, 722, 667, 611, 722, 667, 944, 667,
  667, 611, 333, 278, 333, 584, 556, 333, 556, 611, 556, 611, 556, 333, 611, 611, 278, 278, 556,
  278, 889, 611, 611, 611, 611, 389, 556, 333, 611, 556, 778, 556, 556, 500, 389, 280, 389, 584,
]

// An ideograph or an emoji.
const wide_letter = 1250

// Other scripts are drawn in whatever font the viewer has, so their widths are generous guesses.
fn Style.char_width(self, c: Char) -> Int {
  if c is ' '..='~' {
    return if @is_bold { bold_widths[Int(c) - 32] } else { regular_widths[Int(c) - 32] }
  }

  match unicode.char_width(c) {
    0 => 0
    1 => 800
    else => wide_letter
  }
}

// A letter may be many characters that are drawn joined, as an emoji of a family is.
const widest_letter = 2000

// Accents are split off first, so that "é" is as wide as "e".
fn Style.letter_width(self, letter: Str) -> Int {
  width = unicode.nfd(letter).char_list().sum(c => @char_width(c))

  // Narrow characters can make a wide emoji, as a heart and U+FE0F do.
  width.clamp(if unicode.display_width(letter) > 1 { wide_letter } else { 0 }, widest_letter)
}

// In pixels.
fn Style.width_of(self, text: Str) -> F64 {
  F64(unicode.graphemes(text).map(letter => @letter_width(letter)).sum() * @size) / 1000.0
}

// Lines of text, and the room that they take.
pub data Paragraph { style: Style, lines: List<Text>, width: Int }

pub fn Paragraph.height(self) -> Int { @lines.size * @style.line_height() }

// Splits a word that's too wide for a line, after a hyphen if there's one.
fn Style.split_word(self, word: Str, max_width: F64) -> List<Text> {
  var pieces = List<Text>(), piece = ""
  for letter in unicode.graphemes(word) {
    while not piece.is_empty() and @width_of(piece + letter) > max_width {
      cut = piece.find_last('-').map(at => at + 1) else piece.size
      pieces.push(piece[..cut])
      piece = copy piece[cut..]
    }

    piece.add(letter)
  }

  pieces + [piece]
}

pub fn Style.wrap(self, text: Str, max_width: Int) -> Paragraph {
  lines = wrapping
    .at_spaces(text, F64(max_width), word => @width_of(word))
    .flat_map(line => @split_word(line, F64(max_width)))
  widths = lines.map(line => @width_of(line).ceil().to_int() else panic("a width is finite"))
  Paragraph { style: self, lines, width: widths.max() else 0 }
}
