== bed | b e d | blue | for sleeping in
|   z Z
|(_)_____ |
|=========|
|         |
== bell | b e l | yellow | ding-dong
   .o.
  /   \
 /_____\
    o
== book | b uu k | red | it has pages
 ____ ____
|~~~ | ~~~|
|~~~ | ~~~|
|___.|.___|
== box | b ah k s | brown | cardboard container
   .-----.
  /__/__/|
  |     ||
  |_____|/
== can | k a n | gray | tin of beans
 .---.
 |`-'|
 |ooo|
 `---'
== chair | ch e r | brown | a seat with a back
 |
 |
 |====.
 |    |
== cup | k uh p | plain | goes with a saucer
 .-----.
 |     |)
 _\___/_
== die | d ie | plain | spotted cube
 .-----.
 |o   o|
 |o   o|
 `-----'
== door | d aw r | brown | knock on it
 .-----.
 | [ ] |
 |    o|
_|_____|_
== drum | d r uh m | red | beaten with sticks
  \   /
 .-o-o-.
 |\/\/\|
 `-----'
== fan | f a n | pink | makes a breeze
 .-"""-.
 \\\|///
  `\|/'
    o
== house | h ow s | red | where you live
   /\_n
  /    \
 /|[] _|\
  |__|||
== jar | j ah r | blue | glass pot with a lid
 [=====]
 /     \
 |     |
 \_____/
== key | k ee | yellow | opens a lock
 .-.
( o )=====,
 `-'   |'|
== light | l ie t | yellow | bright bulb
 \ .-. /
- ( w ) -
   \ /
   [=]
== lock | l ah k | gray | needs a key
  .---.
 _|___|_
 |  o  |
 |__A__|
== mail | m ay l | plain | the postman brings it
 _________
|\       /|
| `-._.-' |
|_________|
== mat | m a t | brown | wipe your feet on it
   _______
  /#HELLO/
 /######/
== note | n oh t | purple | bit of music
   |\
   | )
   |
 (@)
== pan | p a n | gray | for frying
  ) )
._____.
\_____/====
== pen | p e n | blue | writes in ink
      //
     //
    //
 ~~V
== pin | p i n | gray | sharp fastener
      O
     /
    /
   '
== pot | p ah t | gray | for cooking stew
  ___o___
o|=======|o
 |       |
 `-------'
== tub | t uh b | blue | for a bath
,-.  o O
|_o_O_o___
\________/
 d      b
== urn | er n | orange | Grecian vessel
  \===/
C/     \D
 \ ~~~ /
  _) (_
== vase | v ay s | purple | holds flowers
 @ * @
  \|/
  ) (
 (___)
== wall | w aw l | red | built of bricks
___________
_|___|___|_
___|___|___
_|___|___|_
== watch | w ah ch | gray | wrist clock
   |=|
  / | \
  \ `-/
   |=|
== yarn | y ah r n | pink | knitter's ball
  .-=-.
 (\\///)
 (//\\\)
  `-=-'~.~
