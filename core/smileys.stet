// Recognizes smileys. Their keys would type words such as `Ж)` and `Б3`.

const smileys: List<Text> = [":)", ":(", ";)", ":-)", ":-(", ";-)", ":D", ":P", "<3"]

pub fn is_smiley(word: Str) -> Bool { smileys.has(word) }
