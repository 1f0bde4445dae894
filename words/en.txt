# A small sample of English words for the demo and the tests, with rough ratings.
the 7
of 7
and 7
to 7
a 7
in 7
is 7
I 7
it 7
that 7
for 7
you 7
was 6
on 6
with 6
as 6
he 6
she 6
we 6
they 6
be 6
at 6
by 6
this 6
have 6
from 6
or 6
not 6
but 6
are 6
an 6
my 6
your 6
his 6
her 6
me 6
if 6
so 6
do 6
no 6
all 6
one 6
can 6
will 6
what 6
when 6
there 6
here 6
about 6
like 6
time 6
hello 5
world 5
school 5
home 5
work 5
book 5
read 5
write 5
love 5
friend 5
family 5
day 5
good 5
new 5
name 5
word 5
words 5
game 5
play 5
music 5
water 5
please 5
thanks 5
don't 5
it's 5
take 5
learn 5
English 5
teacher 5
question 5
answer 5
yes 5
vs 5
homework 4
lesson 4
keys 4
keyboard 4
computer 4
email 4
online 4
website 4
Python 4
Google 4
YouTube 4
Minecraft 4
London 4
vitamin 4
energy 4
science 4
history 4
language 4
favourite 4
cat 4
dog 4
