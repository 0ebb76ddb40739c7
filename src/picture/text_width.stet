// Guesses how wide text is, in font sizes. The viewer chooses the font, so both guesses are for a
// wide one.
import unicode

// It takes each letter to be of average width, so text such as "WWW" is wider than this.
pub fn typical(text: Str) -> F64 {
  text.char_list().sum(letter => match letter {
    ' ' | '.' | ',' => 0.35
    'A'..='Z' | '0'..='9' => 0.7
    '%' => 1.0
    else => 0.57 * F64(unicode.char_width(letter))
  })
}

// It takes each letter to be the widest of its kind, for text that mustn't be clipped.
pub fn greatest(text: Str) -> F64 {
  text.char_list().sum(letter => match letter {
    ' ' | '.' | ',' | '\'' | '(' | ')' | '-' | 'f' | 'i' | 'j' | 'l' | 'r' | 't' | 'I' => 0.42
    'm' | 'w' | 'M' | 'W' => 1.0
    'a'..='z' | '0'..='9' => 0.64
    'A'..='Z' => 0.79
    else => [0.0, 1.1, 1.3][unicode.char_width(letter)]
  })
}
