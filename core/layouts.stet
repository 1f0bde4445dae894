// Keyboard layouts, and what the keys that typed a text under one would have typed under another.

import unicode

// A physical key, and the modifiers that were on.
pub data Press { key: Text, shift: Bool, alt_gr: Bool, caps_lock: Bool }

pub data Layout {
  name: Text,
  symbols: Map<Press, Char>,
  // What a word processor may put in place of a key's symbol, such as `’` for `'`, with that
  // symbol.
  stand_ins: Map<Char, Char>,
}

pub table Fault      | message: Str {
  wrong_column_count | "a key needs one to four symbols"
  not_one_character  | "a symbol has to be one character, or `none`"
  repeated_key       | "this key is already in the table"
  repeated_stand_in  | "the table already says what this character means"
}

// A line of a layout's table that can't be read. Lines count from 1.
pub data BadTable { layout: Text, line: Int, fault: Fault }

// Reads a table that has a line for each key: its name, and then what it types alone, with Shift,
// with AltGr and with both. A symbol that's missing is written `none`, or left off the end. A line
// such as `’ means '` gives a stand-in.
pub fn Layout.parse(name: Str, table_text: Str) -> Layout fails BadTable {
  claim if succeeds { result.name == name }

  // Whatever a press types, a line of the table says so.
  claim if succeeds {
    every press, symbol in result.symbols {
      any line in table_text.lines() { symbol_on(line, press) == symbol }
    }
  }

  // And nothing that a line says is lost.
  claim if succeeds {
    every line in table_text.lines() { is_read_into(result, line) }
  }

  // The same goes for the stand-ins.
  claim if succeeds {
    every stand_in, symbol in result.stand_ins {
      any line in table_text.lines() { stand_in_on(line) == (stand_in, symbol) }
    }
  }

  claim if succeeds {
    every line in table_text.lines() { has_stand_in_of(result, line) }
  }

  var layout = Layout { name, symbols: Map(), stand_ins: Map() }, seen = Set<Text>()
  for index, line in table_text.lines() {
    invariant layout.name == name
    invariant every press, symbol in layout.symbols {
      any earlier in table_text.lines() { symbol_on(earlier, press) == symbol }
    }

    invariant every press, _ in layout.symbols { seen.has(press.key) }
    invariant every earlier in table_text.lines()[..index] { is_read_into(layout, earlier) }
    invariant every stand_in, symbol in layout.stand_ins {
      any earlier in table_text.lines() { stand_in_on(earlier) == (stand_in, symbol) }
    }

    invariant every earlier in table_text.lines()[..index] { has_stand_in_of(layout, earlier) }

    fields = line.words().list()
    key = fields.first() else continue
    if key.starts_with("#") { continue }

    if gives_stand_in(fields) {
      layout.add_stand_in(fields[0], fields[2]) catch fault {
        fail BadTable { layout: name, line: index + 1, fault }
      }

      continue
    }

    symbols = parse_symbols(fields[1..]) catch fault {
      fail BadTable { layout: name, line: index + 1, fault }
    }

    if seen.has(key) {
      fail BadTable { layout: name, line: index + 1, fault: :repeated_key }
    }

    seen.add(key)
    layout.add_key(key, false, symbols[0], symbols[1])
    layout.add_key(key, true, symbols[2], symbols[3])
  }

  layout
}

// What a line of a table says that the press types.
spec fn symbol_on(line: Str, press: Press) -> Char? {
  fields = line.words().list()
  if fields.is_empty() or fields[0] != press.key or fields[0].starts_with("#") { return none }
  if gives_stand_in(fields) { return none }
  first = if press.alt_gr { 2 } else { 0 }
  chosen_by(press, symbol_in(fields[1..], first), symbol_in(fields[1..], first + 1))
}

spec fn is_read_into(layout: Layout, line: Str) -> Bool {
  every press: Press {
    if symbol_on(line, press) is some(symbol) { layout.symbols.get(press) == symbol }
  }
}

// A key's line can't look like this, since each of its symbols is one character.
fn gives_stand_in(fields: [Str]) -> Bool { fields.size == 3 and fields[1] == "means" }

// The stand-in that a line of a table gives, and the symbol that it stands for.
spec fn stand_in_on(line: Str) -> (Char, Char)? {
  fields = line.words().list()
  if not gives_stand_in(fields) or fields[0].starts_with("#") { return none }
  (try fields[0].chars.remaining().first(), try fields[2].chars.remaining().first())
}

spec fn has_stand_in_of(layout: Layout, line: Str) -> Bool {
  (stand_in, symbol) = stand_in_on(line) else return true
  layout.stand_ins.get(stand_in) == symbol
}

spec fn symbol_in(columns: [Str], level: Int) -> Char? {
  column = try columns.get(level)
  if column == "none" { none } else { column.chars.remaining().first() }
}

// Which of a key's two symbols Shift and Caps Lock choose.
spec fn chosen_by(press: Press, plain: Char?, shifted: Char?) -> Char? {
  if press.caps_lock and plain is some(letter) and shifted == unicode.upper_char(letter) {
    if press.shift { plain } else { shifted }
  } else {
    if press.shift { shifted } else { plain }
  }
}

fn parse_symbols(columns: [Str]) -> [Char?; 4] fails Fault {
  claim if succeeds {
    every level in 0..4 { result[level] == symbol_in(columns, level) }
  }

  if not (1 <= columns.size <= 4) { fail :wrong_column_count }

  var symbols: [Char?; 4] = [none; 4]
  for level, column in columns {
    if column == "none" { continue }
    [symbol] = column.char_list() else fail :not_one_character
    symbols[level] = symbol
  }

  symbols
}

fn Layout.add_stand_in(edit self, first: Str, last: Str) fails Fault {
  [stand_in] = first.char_list() else fail :not_one_character
  [symbol] = last.char_list() else fail :not_one_character
  if @stand_ins.has(stand_in) { fail :repeated_stand_in }
  @stand_ins[stand_in] = symbol
}

// Caps Lock reverses Shift, but only on a key that types the two cases of one letter.
fn Layout.add_key(edit self, key: Str, alt_gr: Bool, plain: Char?, shifted: Char?) {
  claim @name == old @name and identical(@stand_ins, old @stand_ins)
  claim every press: Press {
    is_this_key = press.key == key and press.alt_gr == alt_gr
    added = if is_this_key { chosen_by(press, plain, shifted) } else { none }
    @symbols.get(press) == (added else (old @symbols).get(press))
  }

  is_letter_key = plain is some(letter) and shifted == unicode.upper_char(letter)
  for caps_lock in [false, true] {
    for shift in [false, true] {
      is_shifted = shift != (caps_lock and is_letter_key)
      symbol = (if is_shifted { shifted } else { plain }) else continue
      @symbols[Press { key, shift, alt_gr, caps_lock }] = symbol
    }
  }
}

// The text with each stand-in put back to its key's symbol.
pub fn Layout.as_pressed(self, text: Str) -> Text {
  var pressed = ""
  for symbol in text.chars { pressed.push_char(@stand_ins.get(symbol) else symbol) }
  pressed
}

pub fn Layout.has_stand_in(self, text: Str) -> Bool {
  not @stand_ins.is_empty() and text.chars.any(symbol => @stand_ins.has(symbol))
}

// Whether one press types `typed` under the wrong layout, or the symbol that it stands in for, and
// `meant` under the right one.
pub spec fn is_same_press(
  wrong: Layout,
  right: Layout,
  caps_lock: Bool,
  typed: Char,
  meant: Char,
) -> Bool {
  any press, symbol in wrong.symbols {
    press.caps_lock == caps_lock
      and (symbol == typed or wrong.stand_ins.get(typed) == symbol)
      and right.symbols.get(press) == meant
  }
}

// The same for each character of a text, with Caps Lock left alone throughout.
pub spec fn are_same_presses(
  wrong: Layout,
  right: Layout,
  caps_lock: Bool,
  typed: [Char],
  meant: [Char],
) -> Bool {
  typed.size == meant.size
    and every i in 0..typed.size { is_same_press(wrong, right, caps_lock, typed[i], meant[i]) }
}

// Turns what was typed under the wrong layout into what was meant under the right one.
pub type Mapping {
  pub readonly wrong: Layout,
  pub readonly right: Layout,
  // By the character that was typed, and whether Caps Lock was on.
  meanings: Map<(Char, Bool), Char>,
}
  claim every typed, meant in @meanings { is_same_press(@wrong, @right, typed.1, typed.0, meant) }

// If several presses type one character, it's read as the first that the right layout has too. A
// stand-in comes after them all.
pub fn Mapping.new(wrong: Layout, right: Layout) -> Mapping {
  var meanings = Map<(Char, Bool), Char>()
  for press, typed in wrong.symbols {
    meant = right.symbols.get(press) else continue
    if not meanings.has((typed, press.caps_lock)) { meanings[(typed, press.caps_lock)] = meant }
  }

  for stand_in, symbol in wrong.stand_ins {
    for press, typed in wrong.symbols {
      meant = right.symbols.get(press) else continue
      if typed == symbol and not meanings.has((stand_in, press.caps_lock)) {
        meanings[(stand_in, press.caps_lock)] = meant
      }
    }
  }

  Mapping { wrong, right, meanings }
}

// Returns none if the text has a character that no key of both layouts types.
pub fn Mapping.retype(self, typed: [Char], caps_lock: Bool) -> List<Char>? {
  claim if result is some(meant) { are_same_presses(@wrong, @right, caps_lock, typed, meant) }

  var meant = List<Char>()
  for symbol in typed { meant.push(try @meanings.get((symbol, caps_lock))) }
  meant
}
