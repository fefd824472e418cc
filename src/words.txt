a=uh, able=ay b uh l, about=uh b ow t, above=uh b uh v, across=uh k r aw s, act=a k t
acted=a k t i d, acting=a k t i ng, added=a d i d, adding=a d i ng, adore=uh d aw r
adored=uh d aw r d, adventure=a d v e n ch er, afraid=uh f r ay d, after=a f t er
afternoon=a f t er n oo n, again=uh g e n, against=uh g e n s t, age=ay j, ago=uh g oh
agree=uh g r ee, agreed=uh g r ee d, ahead=uh h e d, air=e r, alive=uh l ie v, all=aw l
almost=aw l m oh s t, alone=uh l oh n, along=uh l aw ng, already=aw l r e d ee, also=aw l s oh
always=aw l w ay z, am=a m, amazing=uh m ay z i ng, an=a n, and=a n d, angel=ay n j uh l
angry=a ng g r ee, animal=a n uh m uh l, anniversary=a n uh v er s er ee, another=uh n uh dh er
answer=a n s er, answered=a n s er d, answering=a n s er i ng, any=e n ee, anyone=e n ee w uh n
anything=e n ee th i ng, anywhere=e n ee w e r, apart=uh p ah r t, apple=a p uh l, april=ay p r uh l
are=ah r, aren't=ah r n t, around=uh r ow n d, arrive=uh r ie v, arrived=uh r ie v d
arriving=uh r ie v i ng, art=ah r t, as=a z, ask=a s k, asked=a s k t, asking=a s k i ng
asleep=uh s l ee p, at=a t, ate=ay t, august=aw g uh s t, aunt=a n t, autumn=aw t uh m
awake=uh w ay k, away=uh w ay, awesome=aw s uh m
babies=b ay b ee z, baby=b ay b ee, back=b a k, bad=b a d, badly=b a d l ee, bag=b a g, bake=b ay k
baked=b ay k t, baker=b ay k er, baking=b ay k i ng, banana=b uh n a n uh, bank=b a ng k, bare=b e r
barely=b e r l ee, bath=b a th, be=b ee, beach=b ee ch, beaches=b ee ch i z, beat=b ee t
beating=b ee t i ng, beautiful=b y oo t uh f uh l, beauty=b y oo t ee, because=b i k uh z
become=b i k uh m, becoming=b i k uh m i ng, been=b i n, beer=b ee r, before=b i f aw r
begin=b i g i n, beginning=b i g i n i ng, behind=b i h ie n d, being=b ee i ng, believe=b i l ee v
believed=b i l ee v d, believing=b i l ee v i ng, belong=b i l aw ng, belonged=b i l aw ng d
below=b i l oh, beside=b i s ie d, best=b e s t, better=b e t er, between=b i t w ee n
beware=b i w e r, big=b i g, bigger=b i g er, biggest=b i g i s t, bike=b ie k
birthday=b er th d ay, bit=b i t, bite=b ie t, biting=b ie t i ng, black=b l a k, blood=b l uh d
blow=b l oh, blowing=b l oh i ng, blue=b l oo, bodies=b ah d ee z, body=b ah d ee, born=b aw r n
boss=b aw s, both=b oh th, bother=b ah dh er, bottle=b ah t uh l, bought=b aw t, bowl=b oh l
boxes=b ah k s i z, brain=b r ay n, brave=b r ay v, bread=b r e d, break=b r ay k
breakfast=b r e k f uh s t, breaking=b r ay k i ng, breath=b r e th, breathe=b r ee dh
breathing=b r ee dh i ng, bridge=b r i j, bright=b r ie t, brighter=b r ie t er
brightest=b r ie t i s t, bring=b r i ng, bringing=b r i ng i ng, broken=b r oh k uh n
brother=b r uh dh er, brought=b r aw t, brown=b r ow n, build=b i l d, building=b i l d i ng
built=b i l t, burn=b er n, burned=b er n d, burning=b er n i ng, bury=b e r ee, buses=b uh s i z
business=b i z n i s, busy=b i z ee, but=b uh t, butter=b uh t er, buy=b ie, buying=b ie i ng
by=b ie, bye=b ie
call=k aw l, called=k aw l d, calling=k aw l i ng, calm=k ah m, came=k ay m, can't=k a n t
candy=k a n d ee, cannot=k a n ah t, card=k ah r d, care=k e r, cared=k e r d, careful=k e r f uh l
careless=k e r l i s, caring=k e r i ng, carried=k e r ee d, carries=k e r ee z, carry=k e r ee
carrying=k e r ee i ng, castle=k a s uh l, catch=k a ch, catches=k a ch i z, catching=k a ch i ng
caught=k aw t, cent=s e n t, center=s e n t er, chance=ch a n s, change=ch ay n j
changed=ch ay n j d, changing=ch ay n j i ng, cheer=ch ee r, cheered=ch ee r d
cheerful=ch ee r f uh l, cheering=ch ee r i ng, chicken=ch i k uh n, child=ch ie l d
children=ch i l d r uh n, chocolate=ch aw k l uh t, choose=ch oo z, choosing=ch oo z i ng
christmas=k r i s m uh s, cities=s i t ee z, city=s i t ee, class=k l a s, classes=k l a s i z
clean=k l ee n, cleaned=k l ee n d, cleaning=k l ee n i ng, clear=k l ee r, clearly=k l ee r l ee
clever=k l e v er, climb=k l ie m, climbed=k l ie m d, climbing=k l ie m i ng, clock=k l ah k
close=k l oh z, closed=k l oh z d, closer=k l oh s er, closest=k l oh s i s t, closing=k l oh z i ng
clothes=k l oh dh z, cloud=k l ow d, clue=k l oo, coat=k oh t, code=k oh d, coffee=k aw f ee
cold=k oh l d, colder=k oh l d er, coldest=k oh l d i s t, color=k uh l er, colored=k uh l er d
colorful=k uh l er f uh l, coloring=k uh l er i ng, colour=k uh l er, come=k uh m
coming=k uh m i ng, company=k uh m p uh n ee, computer=k uh m p y oo t er
congratulations=k uh n g r a ch uh l ay sh uh n z, cook=k uu k, cooked=k uu k t, cookie=k uu k ee
cooking=k uu k i ng, cool=k oo l, cooler=k oo l er, coolest=k oo l i s t, corner=k aw r n er
cost=k aw s t, cough=k aw f, could=k uu d, couldn't=k uu d uh n t, count=k ow n t
counted=k ow n t i d, counter=k ow n t er, counting=k ow n t i ng, countries=k uh n t r ee z
country=k uh n t r ee, couple=k uh p uh l, course=k aw r s, cousin=k uh z uh n, cover=k uh v er
covered=k uh v er d, crazy=k r ay z ee, cream=k r ee m, cried=k r ie d, cries=k r ie z
cross=k r aw s, crossed=k r aw s t, crossing=k r aw s i ng, cry=k r ie, crying=k r ie i ng
cut=k uh t, cute=k y oo t, cuter=k y oo t er, cutest=k y oo t i s t, cutting=k uh t i ng
dad=d a d, daddy=d a d ee, daily=d ay l ee, dance=d a n s, danced=d a n s t, dancer=d a n s er
dancing=d a n s i ng, danger=d ay n j er, dark=d ah r k, darker=d ah r k er, darkness=d ah r k n i s
darling=d ah r l i ng, date=d ay t, dated=d ay t i d, dating=d ay t i ng, daughter=d aw t er
dawn=d aw n, day=d ay, dead=d e d, dear=d ee r, dearest=d ee r i s t, dearly=d ee r l ee
death=d e th, december=d i s e m b er, deep=d ee p, deeper=d ee p er, deepest=d ee p i s t
deeply=d ee p l ee, delicious=d i l i sh uh s, dessert=d i z er t, diamond=d ie m uh n d, did=d i d
didn't=d i d uh n t, died=d ie d, different=d i f r uh n t, differently=d i f r uh n t l ee
dinner=d i n er, dish=d i sh, dishes=d i sh i z, do=d oo, doctor=d ah k t er, does=d uh z
doesn't=d uh z uh n t, doing=d oo i ng, dollar=d ah l er, don't=d oh n t, done=d uh n
double=d uh b uh l, doubt=d ow t, dough=d oh, down=d ow n, dragon=d r a g uh n, draw=d r aw
drawing=d r aw i ng, dream=d r ee m, dreamed=d r ee m d, dreaming=d r ee m i ng, dress=d r e s
dressed=d r e s t, dresses=d r e s i z, dried=d r ie d, drink=d r i ng k, drinking=d r i ng k i ng
drive=d r ie v, driver=d r ie v er, driving=d r ie v i ng, drop=d r ah p, dropped=d r ah p t
dropping=d r ah p i ng, dry=d r ie, due=d oo, during=d uu r i ng, dye=d ie, dying=d ie i ng
each=ee ch, earlier=er l ee er, earliest=er l ee i s t, early=er l ee, easier=ee z ee er
easiest=ee z ee i s t, easily=ee z uh l ee, east=ee s t, easy=ee z ee, eat=ee t, eating=ee t i ng
eighteen=ay t ee n, eighty=ay t ee, either=ee dh er, elephant=e l uh f uh n t, eleven=i l e v uh n
else=e l s, empty=e m p t ee, end=e n d, ended=e n d i d, ending=e n d i ng, endless=e n d l i s
enjoy=e n j oy, enjoyed=e n j oy d, enjoying=e n j oy i ng, enough=i n uh f, escape=i s k ay p
escaped=i s k ay p t, even=ee v uh n, evening=ee v n i ng, ever=e v er, every=e v r ee
everybody=e v r ee b ah d ee, everyone=e v r ee w uh n, everything=e v r ee th i ng
everywhere=e v r ee w e r, excited=i k s ie t i d, excuse=i k s k y oo z
face=f ay s, facing=f ay s i ng, fair=f e r, fairly=f e r l ee, fall=f aw l, falling=f aw l i ng
families=f a m uh l ee z, family=f a m uh l ee, far=f ah r, farm=f ah r m, farmer=f ah r m er
fast=f a s t, faster=f a s t er, fastest=f a s t i s t, father=f ah dh er, favorite=f ay v er i t
favourite=f ay v er i t, fear=f ee r, february=f e b y oo e r ee, feed=f ee d, feeding=f ee d i ng
feel=f ee l, feeling=f ee l i ng, feet=f ee t, few=f y oo, fewer=f y oo er, field=f ee l d
fifteen=f i f t ee n, fifty=f i f t ee, fight=f ie t, fighting=f ie t i ng, final=f ie n uh l
finally=f ie n uh l ee, find=f ie n d, finding=f ie n d i ng, fine=f ie n, finest=f ie n i s t
finger=f i ng g er, finish=f i n i sh, finished=f i n i sh t, finishes=f i n i sh i z
finishing=f i n i sh i ng, fired=f ie er d, first=f er s t, fishing=f i sh i ng, five=f ie v
flies=f l ie z, floor=f l aw r, flour=f l ow er, flower=f l ow er, flying=f l ie i ng
follow=f ah l oh, followed=f ah l oh d, following=f ah l oh i ng, food=f oo d, fool=f oo l
for=f aw r, forest=f aw r i s t, forever=f er e v er, forget=f er g e t, forgetting=f er g e t i ng
forgive=f er g i v, forgiving=f er g i v i ng, forgot=f er g ah t, forty=f aw r t ee, found=f ow n d
foxes=f ah k s i z, free=f r ee, friday=f r ie d ay, fridge=f r i j, friend=f r e n d
friendly=f r e n d l ee, from=f r uh m, front=f r uh n t, fruit=f r oo t, full=f uu l, fun=f uh n
funnier=f uh n ee er, funniest=f uh n ee i s t, funny=f uh n ee, future=f y oo ch er
game=g ay m, garden=g ah r d uh n, gave=g ay v, get=g e t, getting=g e t i ng, giant=j ie uh n t
gift=g i f t, girl=g er l, give=g i v, given=g i v uh n, giving=g i v i ng, glad=g l a d
gladly=g l a d l ee, glass=g l a s, glasses=g l a s i z, go=g oh, god=g ah d, goes=g oh z
going=g oh i ng, gold=g oh l d, gone=g aw n, gonna=g ah n uh, good=g uu d, goodbye=g uu d b ie
goodness=g uu d n i s, goodnight=g uu d n ie t, got=g ah t, grandma=g r a n d m ah
grandpa=g r a n d p ah, grass=g r a s, gray=g r ay, great=g r ay t, greater=g r ay t er
greatest=g r ay t i s t, green=g r ee n, ground=g r ow n d, group=g r oo p, grow=g r oh
growing=g r oh i ng, guess=g e s, guessed=g e s t, guesses=g e s i z, guessing=g e s i ng
guitar=g i t ah r, guy=g ie
had=h a d, half=h a f, halloween=h a l uh w ee n, hammer=h a m er, handed=h a n d i d
happen=h a p uh n, happened=h a p uh n d, happening=h a p uh n i ng, happier=h a p ee er
happiest=h a p ee i s t, happily=h a p uh l ee, happiness=h a p ee n i s, happy=h a p ee
hard=h ah r d, harder=h ah r d er, hardest=h ah r d i s t, hardly=h ah r d l ee, has=h a z
hate=h ay t, hated=h ay t i d, hating=h ay t i ng, have=h a v, haven't=h a v uh n t
having=h a v i ng, he=h ee, heading=h e d i ng, health=h e l th, hear=h ee r, heard=h er d
hearing=h ee r i ng, heaven=h e v uh n, heavier=h e v ee er, heavy=h e v ee, hello=h e l oh
help=h e l p, helped=h e l p t, helpful=h e l p f uh l, helping=h e l p i ng, helpless=h e l p l i s
her=h er, here=h ee r, hero=h ee r oh, heroes=h ee r oh z, hey=h ay, hi=h ie, hidden=h i d uh n
hide=h ie d, hiding=h ie d i ng, high=h ie, higher=h ie er, highest=h ie i s t, highly=h ie l ee
him=h i m, his=h i z, hit=h i t, hitting=h i t i ng, hold=h oh l d, holding=h oh l d i ng
hole=h oh l, holiday=h ah l uh d ay, home=h oh m, homework=h oh m w er k, honest=ah n i s t
honey=h uh n ee, hope=h oh p, hoped=h oh p t, hopeful=h oh p f uh l, hopeless=h oh p l i s
hoping=h oh p i ng, horse=h aw r s, hot=h ah t, hotel=h oh t e l, hotter=h ah t er
hottest=h ah t i s t, hour=ow er, how=h ow, hug=h uh g, huge=h y oo j, hugged=h uh g d
hugging=h uh g i ng, human=h y oo m uh n, hundred=h uh n d r i d, hungry=h uh ng g r ee
hurried=h er ee d, hurry=h er ee, hurt=h er t, hurting=h er t i ng, husband=h uh z b uh n d
i=ie, idea=ie d ee uh, if=i f, important=i m p aw r t uh n t, in=i n, inner=i n er
inside=i n s ie d, instead=i n s t e d, into=i n t oo, invite=i n v ie t, invited=i n v ie t i d
iron=ie er n, is=i z, island=ie l uh n d, isn't=i z uh n t, it=i t
january=j a n y oo e r ee, job=j ah b, join=j oy n, joined=j oy n d, joining=j oy n i ng
joke=j oh k, joking=j oh k i ng, journey=j er n ee, joy=j oy, joyful=j oy f uh l, juice=j oo s
july=j uu l ie, jump=j uh m p, jumped=j uh m p t, jumping=j uh m p i ng, june=j oo n, just=j uh s t
keep=k ee p, keeper=k ee p er, keeping=k ee p i ng, kid=k i d, kidding=k i d i ng, kind=k ie n d
kinder=k ie n d er, kindest=k ie n d i s t, kindly=k ie n d l ee, kindness=k ie n d n i s
kiss=k i s, kissed=k i s t, kisses=k i s i z, kissing=k i s i ng, kitchen=k i ch uh n, knew=n oo
knife=n ie f, knight=n ie t, knock=n ah k, knocked=n ah k t, knocking=n ah k i ng, know=n oh
knowing=n oh i ng, known=n oh n
ladies=l ay d ee z, lady=l ay d ee, lake=l ay k, land=l a n d, landed=l a n d i d
language=l a ng g w i j, large=l ah r j, larger=l ah r j er, largest=l ah r j i s t, last=l a s t
late=l ay t, lately=l ay t l ee, later=l ay t er, latest=l ay t i s t, laugh=l a f, laughed=l a f t
laughing=l a f i ng, lazy=l ay z ee, learn=l er n, learned=l er n d, learning=l er n i ng
least=l ee s t, leave=l ee v, leaving=l ee v i ng, left=l e f t, lemon=l e m uh n, less=l e s
let=l e t, letter=l e t er, letting=l e t i ng, library=l ie b r e r ee, lie=l ie, lied=l ie d
life=l ie f, lighter=l ie t er, like=l ie k, liked=l ie k t, likely=l ie k l ee, line=l ie n
lion=l ie uh n, listen=l i s uh n, listened=l i s uh n d, listening=l i s uh n i ng
little=l i t uh l, live=l i v, lived=l i v d, living=l i v i ng, locked=l ah k t, lonely=l oh n l ee
long=l aw ng, longer=l aw ng g er, longest=l aw ng g i s t, look=l uu k, looked=l uu k t
looking=l uu k i ng, lose=l oo z, losing=l oo z i ng, lost=l aw s t, lot=l ah t, loud=l ow d
louder=l ow d er, loudly=l ow d l ee, love=l uh v, loved=l uh v d, lovely=l uh v l ee
lover=l uh v er, loving=l uh v i ng, low=l oh, lower=l oh er, lowest=l oh i s t, luck=l uh k
lunch=l uh n ch, lunches=l uh n ch i z
machine=m uh sh ee n, mad=m a d, made=m ay d, madly=m a d l ee, magic=m a j i k, make=m ay k
making=m ay k i ng, male=m ay l, many=m e n ee, map=m a p, march=m ah r ch, marriage=m e r i j
married=m e r ee d, marry=m e r ee, marrying=m e r ee i ng, matter=m a t er, may=m ay
maybe=m ay b ee, me=m ee, mean=m ee n, meaning=m ee n i ng, meant=m e n t, measure=m e zh er
meat=m ee t, meet=m ee t, meeting=m ee t i ng, men=m e n, merry=m e r ee, message=m e s i j
middle=m i d uh l, midnight=m i d n ie t, might=m ie t, milk=m i l k, million=m i l y uh n
mind=m ie n d, mine=m ie n, minute=m i n i t, miss=m i s, missed=m i s t, misses=m i s i z
missing=m i s i ng, mistake=m i s t ay k, mom=m ah m, moment=m oh m uh n t, monday=m uh n d ay
money=m uh n ee, monkey=m uh ng k ee, monster=m ah n s t er, month=m uh n th, more=m aw r
morning=m aw r n i ng, most=m oh s t, mostly=m oh s t l ee, mother=m uh dh er
mountain=m ow n t uh n, move=m oo v, moved=m oo v d, movie=m oo v ee, moving=m oo v i ng
mr=m i s t er, mrs=m i s i z, much=m uh ch, mum=m uh m, music=m y oo z i k, must=m uh s t, my=m ie
myself=m ie s e l f
name=n ay m, named=n ay m d, nap=n a p, nature=n ay ch er, near=n ee r, nearer=n ee r er
nearest=n ee r i s t, nearly=n ee r l ee, need=n ee d, needed=n ee d i d, needing=n ee d i ng
neighbor=n ay b er, never=n e v er, new=n oo, newer=n oo er, newest=n oo i s t, next=n e k s t
nice=n ie s, nicely=n ie s l ee, nicer=n ie s er, nicest=n ie s i s t, night=n ie t, nine=n ie n
ninety=n ie n t ee, no=n oh, nobody=n oh b ah d ee, none=n uh n, noon=n oo n, north=n aw r th
not=n ah t, nothing=n uh th i ng, november=n oh v e m b er, now=n ow, number=n uh m b er
o'clock=uh k l ah k, ocean=oh sh uh n, october=ah k t oh b er, of=uh v, off=aw f, offer=aw f er
office=aw f i s, often=aw f uh n, oh=oh, ok=oh k ay, okay=oh k ay, old=oh l d, older=oh l d er
oldest=oh l d i s t, on=ah n, once=w uh n s, onion=uh n y uh n, only=oh n l ee, open=oh p uh n
opened=oh p uh n d, opening=oh p uh n i ng, or=aw r, orange=aw r i n j, other=uh dh er, our=ow er
out=ow t, outside=ow t s ie d, oven=uh v uh n, over=oh v er, owe=oh, owed=oh d, own=oh n
owned=oh n d, owner=oh n er
paint=p ay n t, painted=p ay n t i d, painter=p ay n t er, painting=p ay n t i ng, pair=p e r
paper=p ay p er, parent=p e r uh n t, paris=p e r i s, park=p ah r k, parked=p ah r k t
parking=p ah r k i ng, part=p ah r t, parties=p ah r t ee z, party=p ah r t ee
password=p a s w er d, past=p a s t, pay=p ay, paying=p ay i ng, peace=p ee s
peaceful=p ee s f uh l, people=p ee p uh l, perfect=p er f i k t, perfectly=p er f i k t l ee
person=p er s uh n, phone=f oh n, piano=p ee a n oh, pick=p i k, picked=p i k t, picking=p i k i ng
picnic=p i k n i k, picture=p i k ch er, piece=p ee s, pier=p ee r, pillow=p i l oh
pirate=p ie r uh t, pizza=p ee t s uh, place=p l ay s, placed=p l ay s t, plan=p l a n
planned=p l a n d, planning=p l a n i ng, plant=p l a n t, planted=p l a n t i d, play=p l ay
played=p l ay d, player=p l ay er, playful=p l ay f uh l, playing=p l ay i ng, please=p l ee z
pleased=p l ee z d, pleasure=p l e zh er, poem=p oh uh m, poor=p uu r, post=p oh s t
posted=p oh s t i d, potato=p uh t ay t oh, potatoes=p uh t ay t oh z, power=p ow er
powerful=p ow er f uh l, practice=p r a k t i s, pregnant=p r e g n uh n t, present=p r e z uh n t
prettier=p r i t ee er, prettiest=p r i t ee i s t, pretty=p r i t ee, problem=p r ah b l uh m
prom=p r ah m, promise=p r ah m i s, promised=p r ah m i s t, proud=p r ow d, prove=p r oo v
proved=p r oo v d, pull=p uu l, pulled=p uu l d, pulling=p uu l i ng, puppies=p uh p ee z
puppy=p uh p ee, purple=p er p uh l, push=p uu sh, pushed=p uu sh t, pushes=p uu sh i z
pushing=p uu sh i ng, put=p uu t, putting=p uu t i ng, puzzle=p uh z uh l
question=k w e s ch uh n, quick=k w i k, quicker=k w i k er, quickly=k w i k l ee, quiet=k w ie uh t
quietly=k w ie uh t l ee, quit=k w i t, quite=k w ie t, quitting=k w i t i ng
rainbow=r ay n b oh, rained=r ay n d, raining=r ay n i ng, ran=r a n, rather=r a dh er, read=r ee d
reader=r ee d er, reading=r ee d i ng, ready=r e d ee, real=r ee l, really=r ee l ee
reason=r ee z uh n, red=r e d, relax=r i l a k s, relaxed=r i l a k s t, relaxing=r i l a k s i ng
remember=r i m e m b er, remembered=r i m e m b er d, remembering=r i m e m b er i ng, rest=r e s t
resting=r e s t i ng, return=r i t er n, returned=r i t er n d, returning=r i t er n i ng
rich=r i ch, ride=r ie d, riding=r ie d i ng, right=r ie t, ringing=r i ng i ng, river=r i v er
road=r oh d, robot=r oh b ah t, rock=r ah k, roll=r oh l, rolled=r oh l d, rolling=r oh l i ng
room=r oo m, rough=r uh f, round=r ow n d, rule=r oo l, run=r uh n, runner=r uh n er
running=r uh n i ng
sad=s a d, sadly=s a d l ee, sadness=s a d n i s, safe=s ay f, safely=s ay f l ee, safer=s ay f er
said=s e d, sailed=s ay l d, sailing=s ay l i ng, sale=s ay l, salt=s aw l t, same=s ay m
sandwich=s a n d w i ch, sandwiches=s a n d w i ch i z, saturday=s a t er d ay, save=s ay v
saved=s ay v d, saving=s ay v i ng, say=s ay, saying=s ay i ng, says=s e z, school=s k oo l
science=s ie uh n s, scream=s k r ee m, screamed=s k r ee m d, screaming=s k r ee m i ng
second=s e k uh n d, secret=s ee k r i t, secretly=s ee k r i t l ee, see=s ee, seeing=s ee i ng
seem=s ee m, seemed=s ee m d, seen=s ee n, seize=s ee z, sell=s e l, selling=s e l i ng
send=s e n d, sending=s e n d i ng, september=s e p t e m b er, seven=s e v uh n, sew=s oh
shall=sh a l, share=sh e r, shared=sh e r d, sharing=sh e r i ng, she=sh ee, shine=sh ie n
shining=sh ie n i ng, shop=sh ah p, shopping=sh ah p i ng, shore=sh aw r, short=sh aw r t
shorter=sh aw r t er, shortest=sh aw r t i s t, should=sh uu d, shoulder=sh oh l d er
shouldn't=sh uu d uh n t, show=sh oh, showed=sh oh d, shower=sh ow er, showing=sh oh i ng
shut=sh uh t, sick=s i k, sickness=s i k n i s, side=s ie d, sign=s ie n, signed=s ie n d
silly=s i l ee, silver=s i l v er, since=s i n s, sing=s i ng, singer=s i ng er, singing=s i ng i ng
sister=s i s t er, sit=s i t, sitting=s i t i ng, six=s i k s, skies=s k ie z, skiing=s k ee i ng
sky=s k ie, sleep=s l ee p, sleeping=s l ee p i ng, slow=s l oh, slower=s l oh er
slowly=s l oh l ee, small=s m aw l, smaller=s m aw l er, smallest=s m aw l i s t, smart=s m ah r t
smarter=s m ah r t er, smartest=s m ah r t i s t, smell=s m e l, smelled=s m e l d, smile=s m ie l
smiled=s m ie l d, smiling=s m ie l i ng, snowed=s n oh d, snowing=s n oh i ng, so=s oh
soft=s aw f t, softly=s aw f t l ee, some=s uh m, somebody=s uh m b ah d ee, someone=s uh m w uh n
something=s uh m th i ng, sometimes=s uh m t ie m z, somewhere=s uh m w e r, son=s uh n
song=s aw ng, soon=s oo n, sooner=s oo n er, sorry=s ah r ee, soul=s oh l, sound=s ow n d
sounded=s ow n d i d, soup=s oo p, south=s ow th, space=s p ay s, speak=s p ee k
speaker=s p ee k er, speaking=s p ee k i ng, special=s p e sh uh l, spider=s p ie d er
spring=s p r i ng, stand=s t a n d, standing=s t a n d i ng, start=s t ah r t
started=s t ah r t i d, starting=s t ah r t i ng, station=s t ay sh uh n, stay=s t ay
stayed=s t ay d, staying=s t ay i ng, steak=s t ay k, still=s t i l, stone=s t oh n, stop=s t ah p
stopped=s t ah p t, stopping=s t ah p i ng, store=s t aw r, stories=s t aw r ee z, storm=s t aw r m
story=s t aw r ee, straight=s t r ay t, strange=s t r ay n j, stranger=s t r ay n j er
street=s t r ee t, strong=s t r aw ng, stronger=s t r aw ng g er, strongest=s t r aw ng g i s t
studied=s t uh d ee d, studies=s t uh d ee z, study=s t uh d ee, studying=s t uh d ee i ng
such=s uh ch, sugar=sh uu g er, summer=s uh m er, sunday=s uh n d ay, sunshine=s uh n sh ie n
super=s oo p er, sure=sh uu r, surely=sh uu r l ee, surprise=s er p r ie z
surprised=s er p r ie z d, surprising=s er p r ie z i ng, sweet=s w ee t, sweeter=s w ee t er
sweetest=s w ee t i s t, sweetheart=s w ee t h ah r t, sweetly=s w ee t l ee
sweetness=s w ee t n i s, swim=s w i m, swimming=s w i m i ng
table=t ay b uh l, tail=t ay l, take=t ay k, taking=t ay k i ng, talk=t aw k, talked=t aw k t
talking=t aw k i ng, tall=t aw l, taller=t aw l er, tallest=t aw l i s t, taste=t ay s t
tasted=t ay s t i d, teach=t ee ch, teacher=t ee ch er, teaches=t ee ch i z, teaching=t ee ch i ng
team=t ee m, teeth=t ee th, tell=t e l, telling=t e l i ng, than=dh a n, thank=th a ng k
thanked=th a ng k t, thankful=th a ng k f uh l, that=dh a t, the=dh uh, their=dh e r, them=dh e m
then=dh e n, there=dh e r, these=dh ee z, they=dh ay, they're=dh e r, thing=th i ng, think=th i ng k
thinking=th i ng k i ng, third=th er d, thirteen=th er t ee n, thirty=th er t ee, this=dh i s
those=dh oh z, though=dh oh, thought=th aw t, thoughtful=th aw t f uh l, thousand=th ow z uh n d
three=th r ee, through=th r oo, throw=th r oh, throwing=th r oh i ng, thursday=th er z d ay
tied=t ie d, tiger=t ie g er, tight=t ie t, till=t i l, time=t ie m, timing=t ie m i ng
tiny=t ie n ee, tired=t ie er d, to=t oo, today=t uh d ay, together=t uh g e dh er, told=t oh l d
tomato=t uh m ay t oh, tomatoes=t uh m ay t oh z, tomorrow=t uh m ah r oh, tongue=t uh ng
tonight=t uh n ie t, too=t oo, took=t uu k, top=t ah p, touch=t uh ch, touched=t uh ch t
touches=t uh ch i z, touching=t uh ch i ng, tough=t uh f, toward=t aw r d, town=t ow n, toy=t oy
train=t r ay n, training=t r ay n i ng, travel=t r a v uh l, traveled=t r a v uh l d
traveling=t r a v uh l i ng, treasure=t r e zh er, treat=t r ee t, treated=t r ee t i d
trick=t r i k, tried=t r ie d, tries=t r ie z, trouble=t r uh b uh l, true=t r oo, trust=t r uh s t
trusted=t r uh s t i d, truth=t r oo th, try=t r ie, trying=t r ie i ng, tuesday=t oo z d ay
turn=t er n, turned=t er n d, turning=t er n i ng, twelve=t w e l v, twenty=t w e n t ee
twice=t w ie s
ugly=uh g l ee, umbrella=uh m b r e l uh, uncle=uh ng k uh l, under=uh n d er
understand=uh n d er s t a n d, understanding=uh n d er s t a n d i ng, until=uh n t i l
upon=uh p ah n, upper=uh p er, us=uh s, use=y oo z, used=y oo z d, useful=y oo s f uh l
useless=y oo s l i s, using=y oo z i ng, usual=y oo zh oo uh l, usually=y oo zh oo uh l ee
vacation=v ay k ay sh uh n, valentine=v a l uh n t ie n, very=v e r ee, visit=v i z i t
visited=v i z i t i d, visiting=v i z i t i ng, voice=v oy s
wait=w ay t, waited=w ay t i d, waiter=w ay t er, waiting=w ay t i ng, wake=w ay k
waking=w ay k i ng, walk=w aw k, walked=w aw k t, walking=w aw k i ng, wanna=w ah n uh
want=w ah n t, wanted=w ah n t i d, wanting=w ah n t i ng, war=w aw r, warm=w aw r m
warmer=w aw r m er, was=w uh z, wash=w ah sh, washed=w ah sh t, washes=w ah sh i z
washing=w ah sh i ng, wasn't=w uh z uh n t, watched=w ah ch t, watches=w ah ch i z
watching=w ah ch i ng, water=w aw t er, waved=w ay v d, waving=w ay v i ng, way=w ay, we=w ee
we're=w ee r, weak=w ee k, wear=w e r, wearing=w e r i ng, weather=w e dh er, wedding=w e d i ng
wednesday=w e n z d ay, week=w ee k, weekend=w ee k e n d, weekly=w ee k l ee, weight=w ay t
weird=w ee r d, welcome=w e l k uh m, went=w e n t, were=w er, west=w e s t, wet=w e t, what=w uh t
whatever=w uh t e v er, when=w e n, where=w e r, whether=w e dh er, which=w i ch, while=w ie l
white=w ie t, who=h oo, whole=h oh l, whom=h oo m, whose=h oo z, why=w ie, wife=w ie f
wild=w ie l d, will=w i l, willing=w i l i ng, win=w i n, wind=w i n d, window=w i n d oh
wine=w ie n, winner=w i n er, winning=w i n i ng, winter=w i n t er, wise=w ie z, wish=w i sh
wished=w i sh t, wishes=w i sh i z, wishing=w i sh i ng, witches=w i ch i z, with=w i dh
without=w i dh ow t, wolf=w uu l f, woman=w uu m uh n, women=w i m i n, won=w uh n, won't=w oh n t
wonder=w uh n d er, wondered=w uh n d er d, wonderful=w uh n d er f uh l, wondering=w uh n d er i ng
word=w er d, work=w er k, worked=w er k t, worker=w er k er, working=w er k i ng, world=w er l d
worried=w er ee d, worries=w er ee z, worry=w er ee, worrying=w er ee i ng, worse=w er s
worst=w er s t, worth=w er th, would=w uu d, wouldn't=w uu d uh n t, wow=w ow, write=r ie t
writer=r ie t er, writing=r ie t i ng, wrong=r aw ng
yeah=y a, year=y ee r, yellow=y e l oh, yes=y e s, yesterday=y e s t er d ay, yet=y e t, you=y oo
you're=y aw r, young=y uh ng, younger=y uh ng g er, youngest=y uh ng g i s t, your=y aw r
yourself=y er s e l f
zero=z ee r oh
