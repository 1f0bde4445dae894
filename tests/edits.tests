// What any proposal leaves alone, and that its edits can be undone.

import unicode
import ../core/edits
import ../core/keyboards { Keyboard }
import ../core/spans { Span }
import ../core/words
import ../relayout { BadSpan }
import ./support/helpers { Wrong, sample }

test "bytes that aren't UTF-8 are carried through" {
  text = concat(["ghbdsn ", [0xff, 0xd0], " cdsn"])
  expect sample().propose(text).text == concat(["привіт ", [0xff, 0xd0], " світ"])
}

test "a word stays if any of its bytes is protected" {
  (start, end, expected) = each(
    (7, 11, "привіт cdsn я"),
    (10, 11, "привіт cdsn я"),
    (5, 8, "ghbdsn cdsn z"),
    (6, 7, "привіт світ я"),
    (9, 9, "привіт світ я"),
  )

  expect sample().propose("ghbdsn cdsn z", [Span { start, end }]).text == expected.bytes
}

test "a span that isn't inside the text is refused" {
  (start, end) = each((-1, 1), (2, 1), (0, 4), (Int.min_value(), Int.max_value()))
  protect = [Span { start: 0, end: 3 }, Span { start, end }]
  expect sample().propose("abc", protect) fails BadSpan { index: 1 }
}

type Piece =
  | mistyped_word
  | short_word
  | proper
  | foreign
  | space
  | line
  | link
  | formula
  | mark(Char)
  | byte(u8)

fn Piece.bytes(self) -> List<u8> {
  text = match self {
    :mistyped_word => "k.,k."
    :short_word => "z"
    :proper => "світ"
    :foreign => "hello"
    :space => " "
    :line => "\r\n"
    :link => " https://ghbdsn.ua/cdsn "
    :formula => " z + f = d "
    :mark(symbol) => "{symbol}"
    :byte(value) => return [value]
  }

  copy text.bytes
}

test "any jumble keeps its links and formulas, and can be undone" (
  pieces: List<Piece>,
  penalty: u8,
) {
  text = pieces.flat_map(piece => piece.bytes())
  proposal = sample().propose(text, [], penalty)
  expect edits.undo(proposal.text, proposal.edits) == text

  for kept in [Piece.link, :formula] {
    expect proposal.text.utf8_lossy().count(kept.bytes().utf8_lossy())
      == pieces.count(piece => piece == kept)
  }
}

// The claims speak of an edit's own text. This checks that it's a whole word, and was really typed.
test "each edit of a jumble is a whole word, retyped as the real keyboards have it" (
  keyboard: Wrong,
  pieces: List<Piece>,
  caps_lock: Bool,
) {
  text = pieces.flat_map(piece => match piece {
    :mistyped_word => copy keyboard.mistyped(if caps_lock { "ЇХ" } else { "Їх" }, caps_lock).bytes
    :short_word => copy keyboard.mistyped(" читалі", caps_lock).bytes
    else => piece.bytes()
  })

  for change in sample().propose(text, [], 0).edits {
    named = Keyboard.from_name(change.layout) else panic("it's a supplied layout")
    expect [false, true].any(lock => named.meant(change.before, lock) == change.after)

    end = change.end()
    word = words.split(text).first_where(word => word.end() >= end) else panic("it's in a word")
    kept = concat([text[word.start..change.start], text[end..word.end()]]).utf8_lossy()
    expect not kept.chars.any(symbol => unicode.is_letter(symbol) or symbol.is_digit())
  }
}
