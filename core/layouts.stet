// Keyboard layouts, and what the keys that typed a text under one would have typed under another.

import unicode

// A physical key, and the modifiers that were on.
pub data Press { key: Text, shift: Bool, alt_gr: Bool, caps_lock: Bool }

pub data Layout { name: Text, symbols: Map<Press, Char> }

pub table Fault      | message: Str {
  wrong_column_count | "a key needs one to four symbols"
  not_one_character  | "a symbol has to be one character, or `none`"
  repeated_key       | "this key is already in the table"
}

// A line of a layout's table that can't be read. Lines count from 1.
pub data BadTable { layout: Text, line: Int, fault: Fault }

// Reads a table that has a line for each key: its name, and then what it types alone, with Shift,
// with AltGr and with both. A symbol that's missing is written `none`, or left off the end.
pub fn Layout.parse(name: Str, table_text: Str) -> Layout fails BadTable {
  claim if succeeds { result.name == name }

  // Whatever a press types, a line of the table says so.
  claim if succeeds {
    every press, symbol in result.symbols {
      any line in table_text.lines() { symbol_on(line, press) == symbol }
    }
  }

  // And nothing that a line says is lost.
  claim if succeeds {
    every line in table_text.lines() { is_read_into(result, line) }
  }

  var layout = Layout { name, symbols: Map() }, seen = Set<Text>()
  for index, line in table_text.lines() {
    invariant layout.name == name
    invariant every press, symbol in layout.symbols {
      any earlier in table_text.lines() { symbol_on(earlier, press) == symbol }
    }

    invariant every press, _ in layout.symbols { seen.has(press.key) }
    invariant every earlier in table_text.lines()[..index] { is_read_into(layout, earlier) }

    fields = line.words().list()
    key = fields.first() else continue
    if key.starts_with("#") { continue }

    symbols = parse_symbols(fields[1..]) catch fault {
      fail BadTable { layout: name, line: index + 1, fault }
    }

    if seen.has(key) {
      fail BadTable { layout: name, line: index + 1, fault: :repeated_key }
    }

    seen.add(key)
    layout.add_key(key, false, symbols[0], symbols[1])
    layout.add_key(key, true, symbols[2], symbols[3])
  }

  layout
}

// What a line of a table says that the press types.
spec fn symbol_on(line: Str, press: Press) -> Char? {
  fields = line.words().list()
  if fields.is_empty() or fields[0] != press.key or fields[0].starts_with("#") { return none }
  first = if press.alt_gr { 2 } else { 0 }
  chosen_by(press, symbol_in(fields[1..], first), symbol_in(fields[1..], first + 1))
}

spec fn is_read_into(layout: Layout, line: Str) -> Bool {
  every press: Press {
    if symbol_on(line, press) is some(symbol) { layout.symbols.get(press) == symbol }
  }
}

spec fn symbol_in(columns: [Str], level: Int) -> Char? {
  column = try columns.get(level)
  if column == "none" { none } else { column.chars.remaining().first() }
}

// Which of a key's two symbols Shift and Caps Lock choose.
spec fn chosen_by(press: Press, plain: Char?, shifted: Char?) -> Char? {
  if press.caps_lock and plain is some(letter) and shifted == unicode.upper_char(letter) {
    if press.shift { plain } else { shifted }
  } else {
    if press.shift { shifted } else { plain }
  }
}

fn parse_symbols(columns: [Str]) -> [Char?; 4] fails Fault {
  claim if succeeds {
    every level in 0..4 { result[level] == symbol_in(columns, level) }
  }

  if not (1 <= columns.size <= 4) { fail :wrong_column_count }

  var symbols: [Char?; 4] = [none; 4]
  for level, column in columns {
    if column == "none" { continue }
    [symbol] = column.char_list() else fail :not_one_character
    symbols[level] = symbol
  }

  symbols
}

// Caps Lock reverses Shift, but only on a key that types the two cases of one letter.
fn Layout.add_key(edit self, key: Str, alt_gr: Bool, plain: Char?, shifted: Char?) {
  claim @name == old @name
  claim every press: Press {
    is_this_key = press.key == key and press.alt_gr == alt_gr
    added = if is_this_key { chosen_by(press, plain, shifted) } else { none }
    @symbols.get(press) == (added else (old @symbols).get(press))
  }

  is_letter_key = plain is some(letter) and shifted == unicode.upper_char(letter)
  for caps_lock in [false, true] {
    for shift in [false, true] {
      is_shifted = shift != (caps_lock and is_letter_key)
      symbol = (if is_shifted { shifted } else { plain }) else continue
      @symbols[Press { key, shift, alt_gr, caps_lock }] = symbol
    }
  }
}

// Whether one press types `typed` under the wrong layout, and `meant` under the right one.
pub spec fn is_same_press(
  wrong: Layout,
  right: Layout,
  caps_lock: Bool,
  typed: Char,
  meant: Char,
) -> Bool {
  any press, symbol in wrong.symbols {
    press.caps_lock == caps_lock and symbol == typed and right.symbols.get(press) == meant
  }
}

// The same for each character of a text, with Caps Lock left alone throughout.
pub spec fn are_same_presses(
  wrong: Layout,
  right: Layout,
  caps_lock: Bool,
  typed: [Char],
  meant: [Char],
) -> Bool {
  typed.size == meant.size
    and every i in 0..typed.size { is_same_press(wrong, right, caps_lock, typed[i], meant[i]) }
}

// Turns what was typed under the wrong layout into what was meant under the right one.
pub type Mapping {
  pub readonly wrong: Layout,
  pub readonly right: Layout,
  // By the character that was typed, and whether Caps Lock was on.
  meanings: Map<(Char, Bool), Char>,
}
  claim every typed, meant in @meanings { is_same_press(@wrong, @right, typed.1, typed.0, meant) }

// If several presses type one character, it's read as the first that the right layout has too.
pub fn Mapping.new(wrong: Layout, right: Layout) -> Mapping {
  var meanings = Map<(Char, Bool), Char>()
  for press, typed in wrong.symbols {
    meant = right.symbols.get(press) else continue
    if not meanings.has((typed, press.caps_lock)) { meanings[(typed, press.caps_lock)] = meant }
  }

  Mapping { wrong, right, meanings }
}

// Returns none if the text has a character that no key of both layouts types.
pub fn Mapping.retype(self, typed: [Char], caps_lock: Bool) -> List<Char>? {
  claim if result is some(meant) { are_same_presses(@wrong, @right, caps_lock, typed, meant) }

  var meant = List<Char>()
  for symbol in typed { meant.push(try @meanings.get((symbol, caps_lock))) }
  meant
}
