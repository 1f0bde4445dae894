fn is_link_text(text: Str) -> Bool { is_link(Word { start: 0, text }) }

test is_link_text {
  "https://uk.wikipedia.org/wiki/Rb]d" => true
  "(WWW.ghbdsn.cz)"                    => true
  "vfvf@seznam.cz,"                    => true
  "naurok.com.ua"                      => true
  "t.me/vfvf"                          => true
  "k.lb/"                              => false
  "yfvfuf.cz"                          => false
  "@ghbdsn@"                           => false
  ""                                   => false
  "ftp://vfvf"                         => true
  "t.me/2"                             => true
  "vfvf@nfnj"                          => true
  "vfvf,com"                           => false
  "vfvf.comf"                          => false
}

test may_be_link {
  "seznam.cz" => true
  "main.py,"  => true
  "k.,k."     => false
  "3.14"      => false
  "cdj.z"     => false
}
