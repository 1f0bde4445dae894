// Web and e-mail addresses.

import ../core/keyboards { Keyboard }
import ../core/spans { Span }
import ./support/helpers { fixed, sample, with_words }

test "a link in a mistyped passage stays, and is reported" {
  link = each("https://ghbdsn.ua/cdsn", "vfvf@nfnj.cz", "www.k.lbyf", "vfvf.com")
  proposal = sample().propose("yf cfqns {link} z pyfqijd")
  expect proposal.text == "на сайті {link} я знайшов".bytes
  expect proposal.protected == [Span { start: 9, end: 9 + link.size }]
}

test "a host with a common ending stays, even if its keys spell a listed word" {
  ending = each("com", "org", "net", "edu", "gov", "info", "io", "eu", "ua", "pl", "de", "uk", "fr")
  host = each("vfvf.{ending}", "vfvf.nfnj.{ending}", "VFVF.{ending.upper_ascii()}")
  link = each("{host}", "({host}),", "«{host}».", "{host}/")

  // An ending that isn't known would be replaced.
  meant = Keyboard.us.meant("{host} vfvf.cz").replace(" ", " 8\n")
  proposal = with_words("привіт\n{meant}", "").propose("ghbdsn {link} vfvf.cz")
  expect proposal.text == "привіт {link} мамаюся".bytes
  expect proposal.protected == [Span { start: 7, end: 7 + link.size }]
}

test "what may be a link only becomes a listed word" {
  expect fixed("z yfvfuf.cz xbnfnb") == "я намагаюся читати"
  expect fixed("z xbnf.cz xbnfnb") == "я xbnf.cz читати"
}
