// Racers' names. Everyone sees them, so they can't hold spaces or a terminal's control codes.

pub const max_size = 16

pub type Name = Text where is_name(it)

fn is_name(text: Str) -> Bool {
  1 <= text.size <= max_size
    and text[0] is 'a'..='z'
    and text.bytes.all(byte => byte is 'a'..='z' | '0'..='9' | '-')
}

expect is_name(each("a", "ann-2", "abcdefghijklmnop"))
expect not is_name(each("", "2ann", "Ann", "a b", "zoë", "abcdefghijklmnopq"))
