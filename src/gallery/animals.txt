== ant | a n t | red | picnic raider
       \/
 (_)-o-(")
 /| /|\ \
== ape | ay p | brown | big tailless climber
  .-"-.
c( o o )o
  ( - )
 /(   )\
== bat | b a t | purple | flies by night
/\  ^_^  /\
) \(o.o)/ (
\/\/" "\/\/
== bear | b e r | brown | loves honey
 ()___()
 / o o \
 \ (Y) /
  `---'
== bee | b ee | yellow | makes honey
   (\/)
 <(|||:)
    ''
== bird | b er d | blue | early worm catcher
    __
 __( o>
 \_<_)
   ^^
== bug | b uh g | red | creepy-crawly
  \ /
-(o|o)-
-(o|o)-
 /`-'\
== cat | k a t | orange | it purrs
 /\_/\
( o.o )
=> ^ <=
== cow | k ow | plain | gives milk
^__^
(oo)\____
(__)\    )\
    ||-w|
== crab | k r a b | red | walks sideways
(\/)   (\/)
  \_o_o_/
 /(_____)\
 ''     ''
== deer | d ee r | brown | has antlers
\|/   \|/
  \_ _/
  (o o)
   \_/
== doe | d oh | brown | Bambi's mother
(\_/)
(o o)____,
 \_/ . . )
   ||--||
== dog | d aw g | brown | it barks
   __
o-''|\____/
 \_/|)   )
    ||-||
== duck | d uh k | yellow | it quacks
   __
 <(o )___
  ( ._> /
 ~~`---'~~
== eel | ee l | green | slippery swimmer
  _   _  o
 / \_/ \_.
<_/\_/\_:>
~~~~~~~~~~
== egg | e g | plain | laid for breakfast
  .-.
 /   \
(     )
 `---'
== ewe | y oo | plain | lamb's mother
  ,@@@@@,
<o)@@@@@@)
 "`@@@@@'
   || ||
== fish | f i sh | blue | has fins and gills
    _,_   o
|\/   o\ o
|/\__,_/
== fly | f l ie | gray | buzzing pest
 (\   /)
  \\_//
  (O.O)
  /'|'\
== fox | f ah k s | orange | sly and bushy
|\   /|
| \_/ |
\ o o /
 `\./'
== frog | f r ah g | green | it croaks
  @..@
 (----)
( >__< )
^^ ~~ ^^
== goat | g oh t | plain | bearded butter
 ))
(oo)____,
 \/     )
 V ||-||
== hare | h e r | brown | lost to a tortoise
 (\ /)
 ( V )
 (o.o)
c(")(")
== hen | h e n | orange | it clucks
  ,,
 <o )__/|
  ( \_> /
   _|_|
== jay | j ay | blue | crested blue bird
   /|
 <(o \
  (  \\__
 --"--\\-
== lamb | l a m | plain | Mary had a little one
  ,@@@,
<o)@@@@'
   '' ''
== mare | m e r | brown | female horse
  ,//
 /o \\___,
(_/\     )\
    ||-||
== mole | m oh l | gray | blind digger
   .--.
  ( - -)>
  m    m
.:::::::::.
== moth | m aw th | gray | drawn to a flame
 __ \ / __
(o \(")/ o)
 \__|||__/
 (_/ V \_)
== mouse | m ow s | gray | it squeaks
 ()_()
 (o.o)
 =\o/=__,~
== nest | n e s t | brown | home of twigs
  _  _  _
\(_)(_)(_)/
 \#%#%#%#/
  `%#%#%'
== owl | ow l | brown | it hoots
 ,___,
 (O,O)
 /)_)\
--"-"--
== paw | p aw | brown | furry foot
  () ()
()  _  ()
  /   \
 (__^__)
== pig | p i g | pink | it oinks
  ^___^
 ( o o )
 ( (oo) )@
  "    "
== ram | r a m | plain | sheep with horns
 _     _
(@)---(@)
  \o o/
   \_/
== rat | r a t | gray | sewer rodent
   _()___
 <o      )
  "---"-'\_
== seal | s ee l | gray | balances a ball
 O
 <o\
  ( \___
 _/\____><
== shell | sh e l | pink | beach souvenir
  .-"-.
 (\ | /)
  \\|//
  [___]
== snail | s n ay l | green | slow house carrier
   .--. oo
  ( @  )||
 __\__/_/ )
 `-------'
== swan | s w ah n | plain | grown-up ugly duckling
 <o)
  ((  __/
  ( \/_ /
 ~~`---'~~
== web | w e b | gray | spider's trap
 \__|__/
_/\_|_/\_
 \/_|_\/
 /  |  \
== whale | w ay l | blue | giant of the ocean
   ":"
 ___:___ \/
( o     \/|
 \_______/
== wing | w i ng | plain | feathered limb
   __...--,
 .' ----='
( ----='
 `--='
== worm | w er m | pink | wriggly bait
  _   _
 / \_/ \_@
.:::::::::.
== yak | y a k | brown | shaggy ox
(___)
(o o)MMMM,
 \_/MMMMMM
   WW""WW
