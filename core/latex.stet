// Finds mathematics between LaTeX's delimiters.

import ./dollars
import ./spans { Span }
import ./words

// Each stands for the names that begin with it. Other environments, such as `itemize`, hold prose.
const environments: List<Text> = [
  "equation", "align", "flalign", "gather", "multline", "eqnarray", "displaymath", "math", "split",
  "cases", "array", "subarray", "matrix", "pmatrix", "bmatrix", "Bmatrix", "vmatrix", "Vmatrix",
  "smallmatrix",
]

pub fn find(typed: [u8]) -> List<Span> {
  // So the rules below only have to know one kind of space, and no emoji.
  text = words.only_formula_parts(typed)
  dollars.find(text)
    + between(text, `\(`, `\)`)
    + between(text, `\[`, `\]`)
    + environments.flat_map(name => between_nested(text, `\begin{` + name, `\end{` + name))
}

fn between(text: [u8], open: Str, close: Str) -> List<Span> {
  var found = List<Span>(), at = 0
  while text[at..].find_bytes(open) is some(offset) {
    start = at + offset
    inside = start + open.size
    at = inside + (text[inside..].find_bytes(close) else break) + close.size
    found.push(Span { start, end: at })
  }

  found
}

// Pairs each closing command with the latest opening one that has no partner yet.
fn between_nested(text: [u8], open: Str, close: Str) -> List<Span> {
  var found = List<Span>(), opened = List<Size>(), at = 0
  while text[at..].find('\\') is some(offset) {
    command = at + offset
    at = command + 1
    if text[command..].starts_with(open) {
      opened.push(command)
    } else if text[command..].starts_with(close) and opened.pop() is some(start) {
      found.push(Span { start, end: command + close.size })
    }
  }

  found
}
