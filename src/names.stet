const max_name_size = 16

// The name of a fix, an airway or a sector, or a flight's callsign. It has no lower-case letters,
// so that two spellings can't be taken for two flights.
pub type Name = Text where is_name(it)

fn is_name(text: Str) -> Bool {
  1 <= text.size <= max_name_size and text.bytes.all(byte => byte is 'A'..='Z' | '0'..='9' | '-')
}

expect Name.of("N123-AB") is not none and Name.of("A".repeat(16)) is not none
expect Name.of(each("", "baw1", "A B", "A\r", "É", "A".repeat(17))) is none
