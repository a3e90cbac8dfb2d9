// Fits a name on a card, in one line or two. SVG text doesn't wrap, and the font is whichever the
// device has, so widths here are estimates, in hundredths of the font's size.
import unicode
import ./tree { card_width }

const most_letters = 24
const room = card_width - 12

const one_line_size = 16
const two_line_size = 13

// A word is broken rather than drawn smaller than this.
const least_size = 10

// If a line has a `length`, it's drawn that many pixels wide, so that it fits whatever the font.
pub data Line { text: Text, length: Int? }

pub data Lettering { size: Int, lines: List<Line> }

pub fn is_shortened(name: Str) -> Bool { unicode.grapheme_count(name) > most_letters }

pub fn lettering_of(name: Str) -> Lettering {
  letters = shown_letters(name)
  whole = fit([letters], one_line_size)
  if whole.size >= two_line_size { return whole }

  cuts = List.filled_by(letters.size - 1, i => i + 1)
  by_words = wrap(letters, cuts.filter(at => letters[at - 1] is " " | "-")) else whole
  if by_words.size >= least_size { by_words } else { wrap(letters, cuts) else whole }
}

// A long name loses its middle, since a number or a byname at its end tells it from others.
fn shown_letters(name: Str) -> List<Text> {
  var letters = List<Text>()
  for letter in unicode.graphemes(name) { letters.push(letter) }
  if not is_shortened(name) { return letters }
  half = most_letters / 2
  letters[..half - 1].list() + ["…"] + letters[letters.size - half..].list()
}

// Two lines, parted at whichever cut leaves them most even.
fn wrap(letters: [Text], cuts: [Int]) -> Lettering? {
  at = try cuts.min_by(cut => max(width(letters[..cut]), width(letters[cut..])))
  fit([letters[..at].list(), letters[at..].list()], two_line_size)
}

fn fit(lines: [List<Text>], largest: Int) -> Lettering {
  size = min(largest, room * 100 / (lines.map(line => width(line)).max() else 1))
  Lettering {
    size,
    lines: lines.map(letters => {
      (text, length) = (letters.join(""), width(letters) * size / 100)

      // No font's ASCII letters are half as wide again as their estimates.
      is_safe = text.bytes.all(byte => byte < 128) and length * 3 / 2 <= room
      Line { text, length: if is_safe { none } else { length } }
    }),
  }
}

fn width(letters: [Text]) -> Int {
  letters.sum(letter => match letter.bytes[0] {
    ' ' | '-' | '.' | ',' | '\'' | 'i' | 'j' | 'l' => 30
    'f' | 'r' | 's' | 't' | 'I' => 40
    'm' | 'w' | '&' => 80
    'M' | 'W' | '@' | '%' => 100
    'A'..='Z' => 70
    0..=127 => 52
    else => if unicode.display_width(letter) > 1 { 105 } else { 60 }
  })
}
