// Decides which names on a sheet are the same taster's.
import unicode
import ./grid

// Two names are one taster's if they differ only in case, in a few look-alikes or in the forms of
// their letters, such as the ligatures and joined Arabic letters that get pasted from a PDF.
pub fn name_key(name: Str) -> Text {
  // NFKC comes first, since a joined form may stand for a look-alike.
  var plain = ""
  for char in unicode.nfkc(name).chars {
    match char {
      '\u{2018}' | '\u{2019}' | '\u{2bc}' => plain.push('\'')
      '\u{2010}' | '\u{2011}' | '\u{2013}' => plain.push('-')
      '\u{6cc}' => plain.push_char('\u{64a}')  // Persian yeh is Arabic yeh.
      '\u{6a9}' => plain.push_char('\u{643}')  // Keheh is kaf.
      '\u{640}' => {}                          // The tatweel only stretches a word.
      else => plain.push_char(char)
    }
  }

  unicode.name_key(grid.as_seen(plain))
}
