// The names of ranks, routes and columns, and which spellings are the same name.
//
// Names are compared by their keys. Each of these keys ignores more than the one before:
//
//   key_ignoring_case      case, spaces at either end, and how an accented letter is encoded
//   key_ignoring_spacing   also invisible characters, and the kind and number of spaces
//   key_ignoring_quotes    also the quote marks that are used as apostrophes
//   match_key              also the accents that are typed as apostrophes, and the kind of dash
//
// Two spellings are the same name just if they have the same `match_key`. Older programs told
// ranks apart by the stricter keys, so `find_rank` uses those to choose among such a file's ranks.
import unicode

// Names are printed as they are, so they can't hold anything that a terminal would act on.
pub type Name = Text where is_printable(it)

fn is_printable(name: Str) -> Bool {
  not name.is_empty() and not name.chars.any(char => char.is_unsafe_to_print())
}

// Quotes and accents are the two kinds of apostrophe. Afrikaans has 'n as one character.
type Mark = dash | quote | accent | quote_and_n | other

inline fn mark_of(char: Char) -> Mark {
  match char {
    '\u{2010}'..='\u{2015}' | '\u{2212}' => :dash  // All of these stand for a hyphen.
    '\u{27}' | '\u{2018}' | '\u{2019}' | '\u{2bc}' => :quote
    '\u{60}' | '\u{1fef}' | '\u{b4}' | '\u{1ffd}' => :accent  // Each of the two has two codes.
    '\u{149}' => :quote_and_n
    else => :other
  }
}

pub spec fn means(typed: Str, name: Name) -> Bool { match_key(typed) == match_key(name) }

// This has to keep a loop of its own. If it were one call to a helper that `key_ignoring_quotes`
// shared, the prover would look inside it wherever a claim names it, and fail on those of closures.
pub fn match_key(name: Str) -> Text {
  claim never panics
  claim terminates

  var bare = ""
  for char in name.chars {
    match mark_of(char) {
      :dash => bare.push('-')
      :quote | :accent => {}
      :quote_and_n => bare.push('n')
      :other => bare.push_char(char)
    }
  }

  key_ignoring_spacing(bare)
}

fn key_ignoring_quotes(name: Str) -> Text {
  var bare = ""
  for char in name.chars {
    match mark_of(char) {
      :quote => {}
      :quote_and_n => bare.push('n')
      :dash | :accent | :other => bare.push_char(char)
    }
  }

  key_ignoring_spacing(bare)
}

fn key_ignoring_spacing(name: Str) -> Text {
  key_ignoring_case(unicode.words(without_invisibles(name)).join(" "))
}

pub fn key_ignoring_case(name: Str) -> Text { unicode.name_key(name) }

// The marks of writing direction are among those that go. Spaces and line breaks stay.
pub fn without_invisibles(text: Str) -> Text {
  var visible = ""
  for char in text.chars {
    if not unicode.is_default_ignorable(char) { visible.push_char(char) }
  }

  visible
}

// Whether it has nothing but spaces and invisible characters.
pub fn is_blank(text: Str) -> Bool { key_ignoring_spacing(text).is_empty() }

// The text without the spaces around it, or none if it's blank or can't be printed.
pub fn visible_name(text: Str) -> Name? {
  name = try Name.of(unicode.trim(text))
  if is_blank(name) { none } else { name }
}

// Returns the position of the rank that a rider means by this name.
//
// A file from an older program can have *twins*, which are ranks with the same name. The rider then
// gets the first that matches by the strictest key, so each twin is found by its own spelling.
pub fn find_rank(ranks: [Name], name: Str) -> u32? {
  require ranks.size <= u32.max_value()
  claim match result {
    some(rank) => rank < ranks.size and means(name, ranks[rank])
    none => every rank in ranks { match_key(rank) != match_key(name) }
  }

  key = match_key(name)
  twins = List.filled_by(ranks.size, id => u32(id)).filter(id => match_key(ranks[id]) == key)
  twins.first_where(id => key_ignoring_case(ranks[id]) == key_ignoring_case(name))
    else twins.first_where(id => key_ignoring_spacing(ranks[id]) == key_ignoring_spacing(name))
    else twins.first_where(id => key_ignoring_quotes(ranks[id]) == key_ignoring_quotes(name))
    else twins.first()
}
