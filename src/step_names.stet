// When two names stand for the same step.
import unicode

// Two names have the same key if they differ only in case, in spacing, or in these invisible
// characters.
pub fn key(name: Str) -> Text {
  var visible = ""
  for c in name.chars {
    if c is not '\u{ad}' | '\u{200b}'..='\u{200d}' | '\u{2060}' | '\u{feff}' {
      visible.push_char(c)
    }
  }

  unicode.name_key(unicode.words(visible).join(" "))
}
