import ./word { Word }

pub fn word(text: Str) -> Word { Word.parse(text) else panic("that isn't four letters") }

pub fn words(text: Str) -> List<Word> { text.words().list().map(each_word => word(each_word)) }

pub fn spelled(words: [Word]) -> Text { words.map(word => word.text()).join(" ") }
