// What an editor may show as the end of a line, in the rules or in a file of cases.

pub fn is_line_break(c: Char) -> Bool { c is '\n'..='\r' | '\u{85}' | '\u{2028}' | '\u{2029}' }
