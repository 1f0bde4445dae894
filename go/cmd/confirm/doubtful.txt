Z k.,k. ys; cdj. her j 8^30 ceve.
