LJVFIYZ HJ,JNF
Ghbdsn! Z k.,k. cdj. ,f,ec./ D irjks vb dbdxf'vj Python nf English
Tythusz ljhsdy.' E = mc^2 - ajhvekf p cfqne https://uk.wikipedia.org/wiki/Energy
