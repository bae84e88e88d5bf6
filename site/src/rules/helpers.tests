import ./words { Word, show }

pub fn shown(line: [Word]) -> Text { line.map(word => show(word)).join(" ") }
