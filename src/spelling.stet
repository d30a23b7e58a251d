// Notices when two names may be spellings of one district. This is looser than the way that a
// table's districts are matched, and is only used to refuse a new name.
import unicode

const dot_above = '\u{307}'

// A name's letters, their marks and its digits, in one case, and with the Turkish İ and ı as i.
pub fn spelling_key(name: Str) -> Text {
  var key = "", letter: Char? = none  // the letter that a mark would be on
  for c in unicode.nfd(unicode.name_key(name)).chars {
    // Unicode calls some invisible characters letters or marks, and others may come between them.
    if unicode.is_default_ignorable(c) { continue }

    if unicode.category(c) is :nonspacing_mark | :spacing_mark | :enclosing_mark {
      if letter is some(base) and not (base == 'i' and c == dot_above) { key.push_char(c) }
    } else if unicode.is_letter(c) {
      base = if c == 'ı' { 'i' } else { c }
      key.push_char(base)
      letter = base
    } else {
      if unicode.is_digit(c) { key.push_char(c) }
      letter = none
    }
  }

  unicode.nfd(key)  // Marks that were kept apart may now be out of order.
}
