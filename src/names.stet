// Matches the editor's names, such as a heading, a clue's label or a contest's.
import unicode
import ./characters { is_invisible }
import ./tamil

// Names have the same key whatever their case, encoding or invisible characters, but spaces inside
// them count.
pub fn name_key(typed: Str) -> Text {
  pieces =
    unicode.split_where(unicode.nfd(typed), char => is_invisible(char) and not char.is_space())
  unicode.name_key(tamil.compose(pieces.join("")))
}
