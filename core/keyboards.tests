// What the real keyboards type, written out apart from the tables in layouts/ and the code that
// reads them. These rows match X11's, except that ₴ is where Windows has it.

pub type Keyboard = us | de | ru | uk

table rows(keyboard: Keyboard, shift: Bool) -> Str {
  :us | false => "`1234567890-= qwertyuiop[]\\ asdfghjkl;' zxcvbnm,./"
  :us | true  => `~!@#$%^&*()_+ QWERTYUIOP{}| ASDFGHJKL:" ZXCVBNM<>?`
  :de | false => `^1234567890ß´ qwertzuiopü+# asdfghjklöä yxcvbnm,.-`
  :de | true  => "°!\"§$%&/()=?` QWERTZUIOPÜ*' ASDFGHJKLÖÄ YXCVBNM;:_"
  :ru | false => `ё1234567890-= йцукенгшщзхъ\ фывапролджэ ячсмитьбю.`
  :ru | true  => `Ё!"№;%:?*()_+ ЙЦУКЕНГШЩЗХЪ/ ФЫВАПРОЛДЖЭ ЯЧСМИТЬБЮ,`
  :uk | false => `'1234567890-= йцукенгшщзхїґ фівапролджє ячсмитьбю.`
  :uk | true  => `₴!"№;%:?*()_+ ЙЦУКЕНГШЩЗХЇҐ ФІВАПРОЛДЖЄ ЯЧСМИТЬБЮ,`
}

// The letters that Caps Lock turns into capitals.
table alphabet(keyboard: Keyboard) -> Str {
  :us => "abcdefghijklmnopqrstuvwxyz"
  :de => "abcdefghijklmnopqrstuvwxyzäöü"
  :ru => "абвгдеёжзийклмнопрстуфхцчшщъыьэюя"
  :uk => "абвгґдеєжзиіїйклмнопрстуфхцчшщьюя"
}

// The keys in the order of the rows, named as in the tables.
pub const key_names: Str = """
  Backquote Digit1 Digit2 Digit3 Digit4 Digit5 Digit6 Digit7 Digit8 Digit9 Digit0 Minus Equal
  KeyQ KeyW KeyE KeyR KeyT KeyY KeyU KeyI KeyO KeyP BracketLeft BracketRight Backslash
  KeyA KeyS KeyD KeyF KeyG KeyH KeyJ KeyK KeyL Semicolon Quote
  KeyZ KeyX KeyC KeyV KeyB KeyN KeyM Comma Period Slash
  """

// What each key types alone, and then what each types with Shift.
pub fn Keyboard.symbols(self, caps_lock: Bool = false) -> List<Char> {
  var plain = rows(self, false).replace(" ", "").char_list()
  var shifted = rows(self, true).replace(" ", "").char_list()
  for key in 0..plain.size {
    if caps_lock and alphabet(self).char_list().has(plain[key]) {
      swap(edit plain[key], edit shifted[key])
    }
  }

  plain + shifted
}

// What comes out on this keyboard when a pupil types as if it were the Ukrainian one.
pub fn Keyboard.mistyped(self, meant: Str, caps_lock: Bool = false) -> Text {
  retyped(meant, Keyboard.uk.symbols(caps_lock), @symbols(caps_lock))
}

// What the presses that type a text on this keyboard would type on the Ukrainian one.
pub fn Keyboard.meant(self, typed: Str, caps_lock: Bool = false) -> Text {
  retyped(@pressed(typed), @symbols(caps_lock), Keyboard.uk.symbols(caps_lock))
}

// Only on the US keyboard is a curled quote read as a key.
pub fn Keyboard.pressed(self, typed: Str) -> Text {
  if self == :us { straightened(typed) } else { typed }
}

// A text as it was before a word processor curled its quotes.
pub fn straightened(text: Str) -> Text { retyped(text, "‘’“”".char_list(), `''""`.char_list()) }

fn retyped(text: Str, source: [Char], target: [Char]) -> Text {
  Text.from_chars(text.char_list().map(symbol => match source.find(symbol) {
    some(press) => target[press]
    none => symbol
  }))
}
