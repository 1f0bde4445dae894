import ./keyboards { Keyboard }
import ./samples { de, ru, uk, us }

fn retyped(wrong: Layout, typed: Str, caps_lock: Bool = false) -> Text? {
  Text.from_chars(try Mapping(wrong, uk()).retype(typed.char_list(), caps_lock))
}

table supplied(keyboard: Keyboard) -> Str {
  :us => samples.us_table
  :de => samples.de_table
  :ru => samples.ru_table
  :uk => samples.uk_table
}

test "each supplied table has its keyboard's presses, and no others" {
  keyboard = each(Keyboard.all)
  keys = keyboards.key_names.words().list()
  var expected = Map<Press, Char>()
  for caps_lock in [false, true] {
    for index, symbol in keyboard.symbols(caps_lock) {
      key = keys[index % keys.size]
      expected[Press { key, shift: index >= keys.size, alt_gr: false, caps_lock }] = symbol
    }

    if keyboard == :de {
      expected[Press { key: "KeyQ", shift: false, alt_gr: true, caps_lock }] = '@'
      expected[Press { key: "KeyE", shift: false, alt_gr: true, caps_lock }] = '€'
    }
  }

  layout = Layout.parse(keyboard.name, supplied(keyboard))
  expect layout.symbols == expected
  expect layout.stand_ins.size == if keyboard == :us { 4 } else { 0 }
}

test "every press is retyped as the Ukrainian keyboard has it" {
  (keyboard, caps_lock) = (each(Keyboard.us, :de, :ru), each(false, true))
  mapping = Mapping(Layout.parse(keyboard.name, supplied(keyboard)), uk())
  expect mapping.retype(keyboard.symbols(caps_lock), caps_lock) == Keyboard.uk.symbols(caps_lock)
}

test "each layout gives back the whole alphabet" {
  alphabet = "абвгґдеєжзиіїйклмнопрстуфхцчшщьюя"
  expect retyped(us(), `f,du\lt';pbs]qrkvyjghcnea[wxiom.z`) == alphabet
  expect retyped(de(), "f,du#ltäöpbs+qrkvzjghcneaüwxiom.y") == alphabet
  expect retyped(ru(), `абвг\деэжзиыъйклмнопрстуфхцчшщьюя`) == alphabet
}

test "Shift gives capitals and punctuation" {
  expect retyped(us(), "@G`znybwz?@<>:&/") == "\"П'ятниця,\"БЮЖ?."
}

test "Caps Lock only changes the keys that are letters in each layout" {
  expect retyped(us(), "HJ,JNF/", caps_lock: true) == "РОБОТА."
  expect retyped(us(), "HJ,JNF/") == "РОбОТА."
}

test "a text that the keys can't have typed has no reading" {
  expect retyped(us(), "caffè") is none
  expect retyped(de(), "5€") is none
}

test "a character that's on two keys is read as the first that both layouts have" {
  expect retyped(Layout.parse("twice", "Numpad x\nKeyA x\nKeyB x"), "x") == "ф"
}

test "a curled quote is read as its key, but only if the table says so" {
  expect retyped(us(), "‘’“”") == "єєЄЄ"
  expect retyped(us(), "‘’“”", caps_lock: true) == "ЄЄєє"
  expect retyped(de(), each("‘", "’", "“", "”")) is none
  expect retyped(Layout.parse("plain", "Quote ' \""), "’") is none
}

test "a stand-in may come before its key, and gives way to a key that types it" {
  layout = Layout.parse("both", "’ means '\n‘ means '\nQuote '\nKeyA ‘")
  expect retyped(layout, "’‘") == "єф"
}

test "a table may have comments, blank lines and gaps" {
  layout = Layout.parse("gaps", "# A comment\r\n\r\nKeyU none # ґ Ґ\r\n")
  plain = Press { key: "KeyU", shift: false, alt_gr: false, caps_lock: false }
  expect layout.symbols.get(plain) is none
  expect layout.symbols.get(Press { ..plain, shift: true }) == '#'
  expect layout.symbols.get(Press { ..plain, alt_gr: true }) == 'ґ'
  expect layout.symbols.get(Press { ..plain, alt_gr: true, caps_lock: true }) == 'Ґ'
}

test "a bad line is refused by its number" {
  (line, fault): (Str, Fault) = each(
    ("KeyB", :wrong_column_count),
    ("KeyB a b c d e", :wrong_column_count),
    ("KeyB ab", :not_one_character),
    ("KeyA b", :repeated_key),
    ("‘’ means '", :not_one_character),
    ("’ means none", :not_one_character),
    ("’ means", :not_one_character),
  )

  expect Layout.parse("bad", "KeyA a\n{line}") fails BadTable { layout: "bad", line: 2, fault }
}

expect Layout.parse("bad", "’ means a\n’ means b") fails BadTable {
  line: 2,
  fault: :repeated_stand_in,
  ..,
}
