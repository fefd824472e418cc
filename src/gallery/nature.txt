== ash | a sh | gray | left after a fire
    ) (
    ( )
   .:::.
 .:::::::.
== bone | b oh n | plain | dog's treat
 _       _
( `-----' )
(_.-----._)
== bun | b uh n | brown | holds a burger
  .-----.
 ( ' . ' )
 (_______)
== cake | k ay k | pink | birthday treat
   i i i
 .-|-|-|-.
 |~~~~~~~|
 |_______|
== cheese | ch ee z | yellow | mousetrap bait
    _.-'\
 .-'_____\
 | o  O .|
 |__o____|
== corn | k aw r n | yellow | comes on a cob
   /#\
 \ ### /
  \###/
   \|/
== dew | d oo | green | morning drops on grass
 o    o
 \ o / o
\ \|/ /\|
_\_|_/__|_
== earth | er th | blue | our planet
  .-"#-.
 /##  ##\
 \ #  # /
  `-#.-'
== fir | f er | green | Christmas tree
   /\
  //\\
 ///\\\
   ||
== fire | f ie er | orange | it burns
    (
  ) ) (
 ( (_) )
 >=====<
== ham | h a m | pink | pork joint
  .---.
 ((o)  \_o
 (     /"o
  `---'
== hay | h ay | yellow | dried grass in a stack
   .|/.   Y
  /\|//\  |
 //|\/|\\ |
//|/|\|/\\|
== hill | h i l | green | small mountain
    .-.
  .'   `.
_/  ,  , \_
== ice | ie s | blue | frozen water
   .---.
  /___/|
  | * ||
 ~|___|/~
== jam | j a m | red | fruit spread
 [=====]
 /:::::\
 |:(%):|
 \:::::/
== leaf | l ee f | green | it falls in autumn
    .--/
  .'/ /|
 ( /_/.'
 /`--'
== log | l aw g | brown | length of trunk
  ___//__
 (@) -- -)
  `------'
== moon | m oo n | yellow | it waxes and wanes
  .-,   *
 / /
 \ \_,  *
  `--'
== nut | n uh t | brown | squirrel's snack
   _|_
 (#####)
  \   /
   `v'
== oak | oh k | green | acorn's tree
  .&&&&&.
 &&&&&&&&&
  '&\ /&'
 o _| |_ o
== pea | p ee | green | one from a pod
  _______/
 <(O)(O)O>
  `-----' O
== pear | p e r | green | partridge's fruit
    ,
   ( )
  /   \
 (_____)
== pie | p ie | orange | baked in a crust
   ) ) )
  .-----.
 (~~~~~~~)
  \_____/
== rain | r ay n | blue | wet weather
  .-(  ).
 (_______)
  / / / /
 / / / /
== ray | r ay | yellow | one beam of light
(_)
   \\
     \\ <--
       \\
== root | r oo t | brown | a plant's underside
____\|/____
    /|\
  /\ | /\
 /  /|\  \
== rose | r oh z | red | valentine flower
  (@)
 \ |
  \|/
   |
== sea | s ee | blue | salt water
        v
~^~~^~~^~~^
~~^~~><>~~~
^~~~^~~~^~~
== seed | s ee d | green | a plant's beginning
   \/
:::|:::::
::(_) <--
== snow | s n oh | plain | white weather
  .-(  ).
 (_______)
  * * * *
 * * * *
== star | s t ah r | yellow | it twinkles
 __/\__
 \    /
 /_  _\
   \/
== sun | s uh n | yellow | it rises at dawn
  \ | /
-- .-. --
-- `-' --
  / | \
== tea | t ee | brown | brewed from a bag
   ) )
 .-----.
 |  |  |)
 _\[_]/_
== thorn | th aw r n | green | prickle on a stem
  ||
 <||
  ||> <--
  ||
== tree | t r ee | green | it has a trunk
  .@@@.
 @@@@@@@
  '@|@'
 ___|___
== vine | v ie n | purple | grapes grow on it
~@~.~~@~.~
  ooo  ooo
   oo   oo
   o    o
== wave | w ay v | blue | surfer's ride
   .--.
  / ,-.)
 /  \
~    `~~~~
== wheat | w ee t | yellow | grain for bread
 \|/ \|/
 \|/ \|/
 \|/ \|/
  |   |
== wood | w uu d | brown | stacked for the fire
    (@)
  (@)(@)
 (@)(@)(@)
== yam | y a m | orange | sweet potato
   .----.
~-( ' .  )~
   `----'
