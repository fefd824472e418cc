== add | a d | green | what a plus says to do
    | |
 ---' '---
 ---. .---
    | |
== awl | aw l | brown | pokes holes in leather
 .--._
(    _)----
 `--'
== axe | a k s | gray | chops wood
 ||_/\
 ||_  )
 || \/
 ||
== ball | b aw l | orange | it bounces
  .-"-.
 /\_|_/\
 \/ | \/
  `-.-'
== boat | b oh t | blue | it floats
    _n_
 __|o_o|__
 \_______/
~~~~~~~~~~~
== bus | b uh s | yellow | takes kids to school
 _________
|[][][][]_\
|_________|
 (o)   (o)
== car | k ah r | red | family ride
   ____
 _/_|__\__
|_________)
 (o)  (o)
== eight | ay t | purple | an octopus's arm count
  .-.
 (   )
  >-<
 (___)
== flag | f l a g | red | flies from a pole
 |~~~~~.
 |_____)
 |
_|_
== four | f aw r | purple | a square's side count
   /|
  / |
 /__|_
    |
== gate | g ay t | plain | door in a fence
 ^ ^ ^ ^ ^
 |=|=|=|=|
 | | | | |o
 |=|=|=|=|
== hoe | h oh | brown | weeding tool
      /
     /
    /
 [_/ .:.
== hook | h uu k | gray | holds the bait
     o
     |
 /|  |
 \___/
== inn | i n | brown | roadside lodging
  /\___,
 /  \ [Zz]
 |[]|
 |_n|
== jet | j e t | gray | fast plane
 |\  \\
=|_\__\\__
=|____  __>
     //
== kite | k ie t | pink | flown on a string
      /|\
      \|/
   x-x'
x-'
== knot | n ah t | brown | tangle in a rope
    .-.
   ( _ )
====\X/====
== mow | m oh | green | cut the lawn
\
 \____
 |____|
.o....o||||
== nail | n ay l | gray | hit it with a hammer
 =====
  | |
  | |
   V
== net | n e t | plain | catches fish
o=======o
 \XXXXX/
  \XXX/
   `X'
== oar | aw r | brown | rower's paddle
       .---
o======   |
       `---
 ~~ ~~ ~~
== oil | oy l | gray | stops a squeak
        _
  __n__/ o
C|     | o
 |_____|
== one | w uh n | purple | the first number
  /|
   |
   |
  _|_
== sail | s ay l | plain | catches the wind
   |\ <--
   |_\
 \=|===/
~~~~~~~~~
== saw | s aw | gray | toothed cutter
 __
|o |-----._
|__|vvvvvvv
== ship | sh i p | blue | ocean liner
   o o o
  _H_H_H_
\__o_o_o__/
~~~~~~~~~~~
== ten | t e n | purple | your finger count
 /|  .-.
  | |   |
  | |   |
 _|_ `-'
== tent | t e n t | green | camper's shelter
    /\
   /  \
  / /\ \
_/_/__\_\_
== two | t oo | purple | a pair
  .--.
     )
   .'
  /___
== up | uh p | green | toward the sky
   /\
  /  \
 /_  _\
   ||
== van | v a n | plain | delivery vehicle
 _______
|     |_\_
|_________|
 (o)   (o)
== wand | w ah n d | purple | magician's stick
     . * .
     /  '
    /
   /
== weigh | w ay | yellow | what scales do
 .---^---.
/_\  |  /_\
     |
   __|__
== well | w e l | blue | make a wish at it
 /^^^^^\
 |--,--|
 |  U  |
[#_#_#_#]
== wheel | w ee l | brown | it has spokes
  .-+-.
 /_\|/_\
 \ /|\ /
  `-+-'
== zip | z i p | gray | toothed fastener
 \\ //
  \V/
  [o]
  |#|
== zoo | z oo | green | animal park
 _________
| |^|_|^| |
| |o|.|o| |
|_|_|_|_|_|
