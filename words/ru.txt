# A small sample of Russian words for the demo and the tests, with rough ratings.
и 7
не 7
на 7
я 7
что 7
это 7
ты 6
мы 6
вы 6
был 6
было 6
быть 6
чтобы 6
этот 6
очень 6
язык 5
русский 5
новый 5
привет 5
сказал 5
