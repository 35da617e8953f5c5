// Which spellings of a name are one club, and how a club is found by any of them.
import unicode
import ./league { Club }

pub fn without_invisibles(typed: Str) -> Text {
  Text.from_chars(typed.char_list().filter(c => not unicode.is_default_ignorable(c)))
}

// Turkish pairs i with İ and ı with I, where other languages pair i with I, so all four are one
// letter here. In lower case and decomposed, İ is an i with a dot above among its marks.
fn with_one_i(lower_case: Str) -> Text {
  var text = "", is_on_i = false
  for c in unicode.nfd(lower_case).chars {
    if unicode.category(c) is not :nonspacing_mark { is_on_i = c is 'i' | 'ı' }
    if is_on_i and c == '\u{307}' { continue }
    text.push_char(if c == 'ı' { 'i' } else { c })
  }

  text
}

// Returns the same text for every spelling of a club's name. It's empty if nothing in it shows.
fn club_key(name: Str) -> Text {
  // This comes first, since an invisible character may part two spaces, or a letter and its accent.
  visible = without_invisibles(name).replace("‘", "'").replace("’", "'")
  with_one_i(unicode.name_key(unicode.words(visible).join(" ")))
}

pub fn is_blank(name: Str) -> Bool { club_key(name).is_empty() }

// A league's clubs, by name. A club's number is its position in `clubs`.
pub type Roster {
  pub readonly clubs: List<Club>,
  by_key: Map<Text, Size>,
  by_spelling: Map<Text, Size> = Map(),  // This saves working out a key on every row.
}

pub fn Roster.of(clubs: [Club]) -> Roster {
  var by_key = Map<Text, Size>()
  for number, club in clubs { by_key[club_key(club.name)] = number }
  Roster { clubs, by_key }
}

// Returns the club that has this name, in any spelling.
pub fn Roster.find(self, name: Str) -> Size? { @by_key.get(club_key(name)) }

// The same, but a name that's new becomes the next club, in this spelling. A blank one gives none.
pub fn Roster.find_or_add(edit self, name: Str) -> Size? {
  if @by_spelling.get(name) is some(known) { return known }

  key = club_key(name)
  if key.is_empty() { return none }

  number = @by_key.get_or_insert(key, @clubs.size)
  if number == @clubs.size { @clubs.push(Club { name: unicode.trim(name) }) }
  @by_spelling[name] = number
  number
}
