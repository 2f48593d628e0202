// Unicode's White_Space property.
fn is_whitespace(c: Char) -> Bool {
  c is '\t'..='\r' | ' ' | '\u{85}' | '\u{a0}' | '\u{1680}' | '\u{2000}'..='\u{200a}' | '\u{2028}'
    | '\u{2029}' | '\u{202f}' | '\u{205f}' | '\u{3000}'
}

test "of all the characters, only whitespace is blank" {
  for code in 0..=0x10_ffff {
    c = Char.of(u32(code)) else continue
    expect (c, is_blank("{c}")) == (c, is_whitespace(c))
  }
}
