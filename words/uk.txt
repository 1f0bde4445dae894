# A small sample of Ukrainian words for the demo and the tests, with rough ratings.
і 7
в 7
у 7
на 7
не 7
що 7
з 7
я 7
а 7
та 7
до 7
це 7
як 7
за 7
ми 6
ви 6
ти 6
він 6
вона 6
вони 6
й 6
о 6
є 6
б 6
ж 6
але 6
або 6
бо 6
щоб 6
для 6
про 6
від 6
по 6
при 6
так 6
ні 6
вже 6
ще 6
дуже 6
був 6
була 6
було 6
його 6
її 6
їх 6
мене 6
мені 6
нас 6
де 6
коли 6
тому 6
який 6
яка 6
все 6
має 6
може 6
року 6
день 6
людина 6
України 6
мій 5
моя 5
мою 5
моє 5
мої 5
свою 5
свої 5
тут 5
там 5
тепер 5
сьогодні 5
завтра 5
вчора 5
Україна 5
Київ 5
Києві 5
мова 5
мову 5
українська 5
українську 5
світ 5
життя 5
робота 5
школа 5
школі 5
школи 5
місто 5
місті 5
мама 5
тато 5
сім'я 5
друзі 5
друзями 5
діти 5
час 5
вода 5
сонце 5
земля 5
люблю 5
хочу 5
знаю 5
живу 5
можна 5
треба 5
добре 5
разом 5
після 5
через 5
один 5
два 5
три 5
п'ять 5
ті 5
руку 5
рук 5
питання 5
відповідь 5
привіт 4
дякую 4
будь 4
ласка 4
справи 4
бабуся 4
дідусь 4
брат 4
сестра 4
учень 4
вчитель 4
вчителька 4
урок 4
уроки 4
уроці 4
домашня 4
завдання 4
задача 4
задачу 4
формула 4
формулою 4
сайт 4
сайті 4
книга 4
книгу 4
читати 4
читаю 4
писати 4
пишу 4
вчу 4
вчуся 4
вивчаю 4
вивчаємо 4
працюю 4
малювати 4
грати 4
граємо 4
допомагає 4
знайшов 4
знайшла 4
намагаюся 4
сміюся 4
хліб 4
їжа 4
ґанок 4
ґрунт 4
об'єкт 4
площа 4
енергія 4
швидкість 4
дорівнює 4
історія 4
математика 4
природа 4
весна 4
літо 4
осінь 4
зима 4
великий 4
маленький 4
гарний 4
цікаво 4
Польщі 4
Німеччині 4
