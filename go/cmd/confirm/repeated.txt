Z k.,k. ceve. cdj. ceve. 45? ,f,ec./
ceve.
