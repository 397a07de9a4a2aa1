// The theater has glass for the capitals A to Z, and for nothing else.

pub type Letter = u8 where 'A' <= it <= 'Z'
pub type Word = List<Letter>

// Keeps the capitals in some text.
pub fn word_of(text: Str) -> Word { text.bytes.filter_map(byte => Letter.of(byte)) }

pub fn spell(word: [Letter]) -> Text { word.map(letter => "{Char(letter)}").join("") }

expect spell(word_of("HERON")) == "HERON"
expect spell(word_of("@AZ[ é 1")) == "AZ"
