ДОМАШНЯ РОБОТА
Привіт! Я люблю свою бабусю. В школі ми вивчаємо Python та English
Енергія дорівнює E = mc^2 - формула з сайту https://uk.wikipedia.org/wiki/Energy
