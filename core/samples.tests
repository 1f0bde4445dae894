// The layouts and word lists that the tests share.

import ./layouts { Layout }

pub const uk_table: Str = embed "../layouts/uk.txt"
pub const us_table: Str = embed "../layouts/us.txt"
pub const de_table: Str = embed "../layouts/de.txt"
pub const ru_table: Str = embed "../layouts/ru.txt"

pub fn uk() -> Layout { Layout.parse("uk", uk_table) }
pub fn us() -> Layout { Layout.parse("us", us_table) }
pub fn de() -> Layout { Layout.parse("de", de_table) }
pub fn ru() -> Layout { Layout.parse("ru", ru_table) }

pub const uk_words: Str = embed "../words/uk.txt"
pub const en_words: Str = embed "../words/en.txt"
pub const ru_words: Str = embed "../words/ru.txt"
