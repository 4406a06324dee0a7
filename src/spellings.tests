// Other ways to write a name, for the tests of what still matches it.
import unicode

// A change to some text that leaves it reading the same, such as pasting it can make.
pub type Disguise = capitals | split_accents | spaces(u8) | invisible(u8, u8)

const space_chars = "\u{20}\u{a0}\u{2002}\u{2009}\u{202f}\u{3000}".char_list()

// The marks that change the direction of text are left out, since no name may have one.
const invisible_chars =
  "\u{ad}\u{34f}\u{200b}\u{200c}\u{200d}\u{2060}\u{3164}\u{fe0f}\u{feff}".char_list()

pub fn disguised(text: Str, disguises: [Disguise]) -> Text {
  var shown = copy text
  for disguise in disguises {
    shown = match disguise {
      :capitals => unicode.upper(shown)
      :split_accents => unicode.nfd(shown)
      :spaces(pick) => {
        gap = "{space_chars[pick % space_chars.size]}".repeat(1 + Int(pick) / 128)
        gap + unicode.words(shown).join(gap) + gap
      }
      :invisible(place, pick) => {
        var chars = shown.char_list()
        chars.insert(place % (chars.size + 1), invisible_chars[pick % invisible_chars.size])
        chars.map(char => "{char}").join("")
      }
    }
  }

  shown
}

pub const apostrophes = "\u{27}\u{60}\u{b4}\u{2018}\u{2019}\u{2bc}".char_list()
pub const dashes = "-\u{2010}\u{2011}\u{2012}\u{2013}\u{2014}\u{2015}\u{2212}".char_list()

// An apostrophe of any kind, anywhere in a name.
pub data Apostrophe { place: u8, pick: u8 }

pub fn with_apostrophes(text: Str, marks: [Apostrophe]) -> Text {
  var chars = text.char_list()
  for mark in marks {
    chars.insert(mark.place % (chars.size + 1), apostrophes[mark.pick % apostrophes.size])
  }

  chars.map(char => "{char}").join("")
}

// Another way to write a name's dashes and apostrophes.
pub data Punctuation { dash: u8, marks: List<Apostrophe> }

pub fn punctuated(name: Str, style: Punctuation) -> Text {
  with_apostrophes(name.replace("-", "{dashes[style.dash % dashes.size]}"), style.marks)
}

pub const direction_marks = [
  '\u{61c}', '\u{200e}', '\u{200f}', '\u{202a}', '\u{202b}', '\u{202c}', '\u{202d}', '\u{202e}',
  '\u{2066}', '\u{2067}', '\u{2068}', '\u{2069}',
]

// Puts invisible characters of any kind anywhere in a text. Each pair is a place and a pick.
pub fn with_invisibles(text: Str, marks: [(u8, u8)]) -> Text {
  kinds = invisible_chars + direction_marks
  var chars = text.char_list()
  for (place, pick) in marks {
    chars.insert(place % (chars.size + 1), kinds[pick % kinds.size])
  }

  chars.map(char => "{char}").join("")
}
