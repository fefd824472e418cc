== arm | ah r m | orange | shoulder to wrist
      (")
 .--.  ||
'    \_||
-------'
== bow | b oh | pink | tied in a ribbon
|\   /|
| >O< |
|// \\|
== boy | b oy | blue | young lad
  _n__
  (")
 /|_|\
  d b
== chin | ch i n | orange | below the mouth
| o o |
|  L  |
\  -  /
 `._.' <--
== crown | k r ow n | yellow | royal headgear
o   o   o
|\ / \ /|
| V   V |
|_*_*_*_|
== ear | ee r | orange | it listens
  .--.
 / .-.\ ((
 \ (_ / ((
  `._)
== elf | e l f | green | Santa's helper
   /\_o
  /__\
<( oo )>
  /\/\
== eye | ie | blue | it blinks
  \ | | /
 .-"""""-.
<   (O)   >
 `-.....-'
== foot | f uu t | orange | it has five toes
 oooO
 (  )
  \ (
   \_)
== ghost | g oh s t | plain | it says boo
  .-.
 (o o)
 | O |
 |/\/|
== glove | g l uh v | red | warms five fingers
  nnnn
n ||||
\\|  |
 [####]
== hair | h e r | yellow | it needs a comb
 ////\\ <--
(| oo |)
))\ -/((
((    ))
== hand | h a n d | orange | it waves and claps
  .|||.
  |||||
 \|   |
  \   /
== hat | h a t | purple | worn on the head
   ___
  |   |
 _|===|_
'-------'
== head | h e d | orange | top of the body
  .---.
 ( o o )
  \ - /
  _| |_
== heart | h ah r t | red | it beats
 .-. .-.
(   V   )
 `.   .'
   `.'
== king | k i ng | yellow | he rules
  \^^^/
  (o o)
  {\-/}
 /#\V/#\
== knee | n ee | orange | where the leg bends
-----.
---.  ) <--
   / /
  (___>
== leg | l e g | orange | hip to ankle
 |  |
  \ )
  | |
  (___>
== lip | l i p | red | half of a kiss
  .-.-.
 <--=-->
  `---' <--
== ma | m ah | pink | pa's partner
   @@@
  @(")@
  /( )\_o
  /___\ A
== man | m a n | blue | grown-up boy
  O
 /|\
  |
 / \
== mitt | m i t | brown | catcher's glove
   .--.
 _ |   |
( \| O |
 \_____/
== mouth | m ow th | red | it talks and eats
  .-----.
 /|_|_|_|\
 \  .-.  /
  `-----'
== nose | n oh z | orange | it sniffs
    | |
   /   \
  (o._.o)
== nun | n uh n | gray | convent sister
  .###.
 ##(")##
 ## + ##
 #######
== queen | k w ee n | purple | she rules
  \*^*/
 @(o o)@
 @@\v/@@
  /ooo\
== ring | r i ng | yellow | wedding band
   <>
 .-''-.
(      )
 `-..-'
== shoe | sh oo | brown | it has laces
 .__.
 |  \x\__
 |       )
 |_|`====
== sock | s ah k | green | goes inside a shoe
   |===|
   |   |
 __/   |
(_____/
== thigh | th ie | orange | upper leg
|   | <--
 \  )
  | |
  (___>
== thumb | th uh m | orange | hitchhiker's digit
   _
  ( |___
  |  (__)
==|__(__)
== tie | t ie | red | worn with a suit
 \_/
 /.\
 |.|
 \./
== toe | t oh | orange | tip of the foot
oooO <--
(  )
 \ (
  \_)
== tooth | t oo th | plain | dentist's concern
 .-._.-.
 |     |
  \ _ /
  |/ \|
== wig | w i g | yellow | false hair
 @@@@@@
@@    @@
@@ || @@
  _||_
== witch | w i ch | purple | rides a broom
    /\
  _/__\_
   (o>
>>--/\---
== yawn | y aw n | orange | sleepy gape
 .---.  z
( > < )z
(  O  )
 `---'
