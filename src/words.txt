a=uh, able=ay b uh l, about=uh b ow t, above=uh b uh v, across=uh k r aw s, act=a k t
adore=uh d aw r, adventure=a d v e n ch er, afraid=uh f r ay d, after=a f t er
afternoon=a f t er n oo n, again=uh g e n, against=uh g e n s t, age=ay j, ago=uh g oh
agree=uh g r ee, ahead=uh h e d, air=e r, alive=uh l ie v, all=aw l, almost=aw l m oh s t
alone=uh l oh n, along=uh l aw ng, already=aw l r e d ee, also=aw l s oh, always=aw l w ay z
am=a m, amazing=uh m ay z i ng, an=a n, and=a n d, angel=ay n j uh l, angry=a ng g r ee
animal=a n uh m uh l, anniversary=a n uh v er s er ee, another=uh n uh dh er, answer=a n s er
any=e n ee, anyone=e n ee w uh n, anything=e n ee th i ng, anywhere=e n ee w e r, apart=uh p ah r t
apple=a p uh l, april=ay p r uh l, are=ah r, aren't=ah r n t, around=uh r ow n d, arrive=uh r ie v
art=ah r t, as=a z, ask=a s k, asleep=uh s l ee p, at=a t, ate=ay t, august=aw g uh s t, aunt=a n t
autumn=aw t uh m, awake=uh w ay k, away=uh w ay, awesome=aw s uh m
baby=b ay b ee, back=b a k, bad=b a d, bag=b a g, bake=b ay k, banana=b uh n a n uh, bank=b a ng k
bare=b e r, bath=b a th, be=b ee, beach=b ee ch, beat=b ee t, beautiful=b y oo t uh f uh l
beauty=b y oo t ee, because=b i k uh z, become=b i k uh m, been=b i n, beer=b ee r
before=b i f aw r, begin=b i g i n, behind=b i h ie n d, being=b ee i ng, believe=b i l ee v
belong=b i l aw ng, below=b i l oh, beside=b i s ie d, best=b e s t, better=b e t er
between=b i t w ee n, beware=b i w e r, big=b i g, bike=b ie k, birthday=b er th d ay, bit=b i t
bite=b ie t, black=b l a k, blood=b l uh d, blow=b l oh, blue=b l oo, body=b ah d ee, born=b aw r n
boss=b aw s, both=b oh th, bottle=b ah t uh l, bought=b aw t, bowl=b oh l, brain=b r ay n
brave=b r ay v, bread=b r e d, break=b r ay k, breakfast=b r e k f uh s t, breath=b r e th
breathe=b r ee dh, bridge=b r i j, bright=b r ie t, bring=b r i ng, broken=b r oh k uh n
brother=b r uh dh er, brought=b r aw t, brown=b r ow n, build=b i l d, built=b i l t, burn=b er n
bury=b e r ee, business=b i z n i s, busy=b i z ee, but=b uh t, butter=b uh t er, buy=b ie, by=b ie
bye=b ie
call=k aw l, calm=k ah m, came=k ay m, can't=k a n t, candy=k a n d ee, cannot=k a n ah t
card=k ah r d, care=k e r, carry=k e r ee, castle=k a s uh l, catch=k a ch, caught=k aw t
cent=s e n t, chance=ch a n s, change=ch ay n j, cheer=ch ee r, chicken=ch i k uh n
child=ch ie l d, children=ch i l d r uh n, chocolate=ch aw k l uh t, choose=ch oo z
christmas=k r i s m uh s, city=s i t ee, class=k l a s, clean=k l ee n, clear=k l ee r
clever=k l e v er, climb=k l ie m, clock=k l ah k, close=k l oh z, clothes=k l oh dh z
cloud=k l ow d, clue=k l oo, coat=k oh t, code=k oh d, coffee=k aw f ee, cold=k oh l d
color=k uh l er, colour=k uh l er, come=k uh m, company=k uh m p uh n ee
computer=k uh m p y oo t er, congratulations=k uh n g r a ch uh l ay sh uh n z, cook=k uu k
cookie=k uu k ee, cool=k oo l, cost=k aw s t, cough=k aw f, could=k uu d, couldn't=k uu d uh n t
count=k ow n t, country=k uh n t r ee, couple=k uh p uh l, course=k aw r s, cousin=k uh z uh n
cover=k uh v er, crazy=k r ay z ee, cream=k r ee m, cross=k r aw s, cry=k r ie, cut=k uh t
cute=k y oo t
dad=d a d, daddy=d a d ee, dance=d a n s, danger=d ay n j er, dark=d ah r k, darling=d ah r l i ng
date=d ay t, daughter=d aw t er, dawn=d aw n, day=d ay, dead=d e d, dear=d ee r, death=d e th
december=d i s e m b er, deep=d ee p, delicious=d i l i sh uh s, dessert=d i z er t
diamond=d ie m uh n d, did=d i d, didn't=d i d uh n t, different=d i f r uh n t, dinner=d i n er
dish=d i sh, do=d oo, doctor=d ah k t er, does=d uh z, doesn't=d uh z uh n t, dollar=d ah l er
don't=d oh n t, done=d uh n, double=d uh b uh l, doubt=d ow t, dough=d oh, down=d ow n
dragon=d r a g uh n, draw=d r aw, dream=d r ee m, dress=d r e s, drink=d r i ng k, drive=d r ie v
drop=d r ah p, dry=d r ie, due=d oo, during=d uu r i ng, dye=d ie
each=ee ch, early=er l ee, east=ee s t, easy=ee z ee, eat=ee t, eighteen=ay t ee n, eighty=ay t ee
either=ee dh er, elephant=e l uh f uh n t, eleven=i l e v uh n, else=e l s, empty=e m p t ee
end=e n d, enjoy=e n j oy, enough=i n uh f, escape=i s k ay p, even=ee v uh n, evening=ee v n i ng
ever=e v er, every=e v r ee, everybody=e v r ee b ah d ee, everyone=e v r ee w uh n
everything=e v r ee th i ng, everywhere=e v r ee w e r, excited=i k s ie t i d
excuse=i k s k y oo z
face=f ay s, fair=f e r, fall=f aw l, family=f a m uh l ee, far=f ah r, farm=f ah r m, fast=f a s t
father=f ah dh er, favorite=f ay v er i t, favourite=f ay v er i t, fear=f ee r
february=f e b y oo e r ee, feed=f ee d, feel=f ee l, feet=f ee t, few=f y oo, field=f ee l d
fifteen=f i f t ee n, fifty=f i f t ee, fight=f ie t, final=f ie n uh l, find=f ie n d, fine=f ie n
finger=f i ng g er, finish=f i n i sh, first=f er s t, five=f ie v, floor=f l aw r, flour=f l ow er
flower=f l ow er, follow=f ah l oh, food=f oo d, fool=f oo l, for=f aw r, forest=f aw r i s t
forever=f er e v er, forget=f er g e t, forgive=f er g i v, forgot=f er g ah t, forty=f aw r t ee
found=f ow n d, free=f r ee, friday=f r ie d ay, fridge=f r i j, friend=f r e n d, from=f r uh m
front=f r uh n t, fruit=f r oo t, full=f uu l, fun=f uh n, funny=f uh n ee, future=f y oo ch er
game=g ay m, garden=g ah r d uh n, gave=g ay v, get=g e t, giant=j ie uh n t, gift=g i f t
girl=g er l, give=g i v, given=g i v uh n, glad=g l a d, glass=g l a s, go=g oh, god=g ah d
goes=g oh z, gold=g oh l d, gone=g aw n, gonna=g ah n uh, good=g uu d, goodbye=g uu d b ie
goodnight=g uu d n ie t, got=g ah t, grandma=g r a n d m ah, grandpa=g r a n d p ah, grass=g r a s
gray=g r ay, great=g r ay t, green=g r ee n, ground=g r ow n d, group=g r oo p, grow=g r oh
guess=g e s, guitar=g i t ah r, guy=g ie
had=h a d, half=h a f, halloween=h a l uh w ee n, happen=h a p uh n, happy=h a p ee, hard=h ah r d
has=h a z, hate=h ay t, have=h a v, haven't=h a v uh n t, he=h ee, health=h e l th, hear=h ee r
heard=h er d, heaven=h e v uh n, heavy=h e v ee, hello=h e l oh, help=h e l p, her=h er
here=h ee r, hero=h ee r oh, hey=h ay, hi=h ie, hidden=h i d uh n, hide=h ie d, high=h ie
him=h i m, his=h i z, hit=h i t, hold=h oh l d, hole=h oh l, holiday=h ah l uh d ay, home=h oh m
homework=h oh m w er k, honest=ah n i s t, honey=h uh n ee, hope=h oh p, horse=h aw r s, hot=h ah t
hotel=h oh t e l, hour=ow er, how=h ow, hug=h uh g, huge=h y oo j, human=h y oo m uh n
hundred=h uh n d r i d, hungry=h uh ng g r ee, hurry=h er ee, hurt=h er t, husband=h uh z b uh n d
i=ie, idea=ie d ee uh, if=i f, important=i m p aw r t uh n t, in=i n, inside=i n s ie d
instead=i n s t e d, into=i n t oo, invite=i n v ie t, iron=ie er n, is=i z, island=ie l uh n d
isn't=i z uh n t, it=i t
january=j a n y oo e r ee, job=j ah b, join=j oy n, joke=j oh k, journey=j er n ee, joy=j oy
juice=j oo s, july=j uu l ie, jump=j uh m p, june=j oo n, just=j uh s t
keep=k ee p, kid=k i d, kind=k ie n d, kiss=k i s, kitchen=k i ch uh n, knew=n oo, knife=n ie f
knight=n ie t, knock=n ah k, know=n oh, known=n oh n
lady=l ay d ee, lake=l ay k, land=l a n d, language=l a ng g w i j, large=l ah r j, last=l a s t
late=l ay t, laugh=l a f, lazy=l ay z ee, learn=l er n, least=l ee s t, leave=l ee v, left=l e f t
lemon=l e m uh n, less=l e s, let=l e t, letter=l e t er, library=l ie b r e r ee, lie=l ie
life=l ie f, like=l ie k, line=l ie n, lion=l ie uh n, listen=l i s uh n, little=l i t uh l
live=l i v, lonely=l oh n l ee, long=l aw ng, look=l uu k, lose=l oo z, lost=l aw s t, lot=l ah t
loud=l ow d, love=l uh v, low=l oh, luck=l uh k, lunch=l uh n ch
machine=m uh sh ee n, mad=m a d, made=m ay d, magic=m a j i k, make=m ay k, male=m ay l
many=m e n ee, map=m a p, march=m ah r ch, marriage=m e r i j, marry=m e r ee, matter=m a t er
may=m ay, maybe=m ay b ee, me=m ee, mean=m ee n, meant=m e n t, measure=m e zh er, meat=m ee t
meet=m ee t, men=m e n, merry=m e r ee, message=m e s i j, middle=m i d uh l, midnight=m i d n ie t
might=m ie t, milk=m i l k, million=m i l y uh n, mind=m ie n d, mine=m ie n, minute=m i n i t
miss=m i s, mistake=m i s t ay k, mom=m ah m, moment=m oh m uh n t, monday=m uh n d ay
money=m uh n ee, monkey=m uh ng k ee, monster=m ah n s t er, month=m uh n th, more=m aw r
morning=m aw r n i ng, most=m oh s t, mother=m uh dh er, mountain=m ow n t uh n, move=m oo v
movie=m oo v ee, mr=m i s t er, mrs=m i s i z, much=m uh ch, mum=m uh m, music=m y oo z i k
must=m uh s t, my=m ie, myself=m ie s e l f
name=n ay m, nap=n a p, nature=n ay ch er, near=n ee r, need=n ee d, neighbor=n ay b er
never=n e v er, new=n oo, next=n e k s t, nice=n ie s, night=n ie t, nine=n ie n
ninety=n ie n t ee, no=n oh, nobody=n oh b ah d ee, none=n uh n, noon=n oo n, north=n aw r th
not=n ah t, nothing=n uh th i ng, november=n oh v e m b er, now=n ow, number=n uh m b er
o'clock=uh k l ah k, ocean=oh sh uh n, october=ah k t oh b er, of=uh v, off=aw f, office=aw f i s
often=aw f uh n, oh=oh, ok=oh k ay, okay=oh k ay, old=oh l d, on=ah n, once=w uh n s
onion=uh n y uh n, only=oh n l ee, open=oh p uh n, or=aw r, orange=aw r i n j, other=uh dh er
our=ow er, out=ow t, outside=ow t s ie d, oven=uh v uh n, over=oh v er, owe=oh, own=oh n
paint=p ay n t, pair=p e r, paper=p ay p er, parent=p e r uh n t, paris=p e r i s, park=p ah r k
part=p ah r t, party=p ah r t ee, password=p a s w er d, past=p a s t, pay=p ay, peace=p ee s
people=p ee p uh l, perfect=p er f i k t, person=p er s uh n, phone=f oh n, piano=p ee a n oh
pick=p i k, picnic=p i k n i k, picture=p i k ch er, piece=p ee s, pillow=p i l oh
pirate=p ie r uh t, pizza=p ee t s uh, place=p l ay s, plan=p l a n, plant=p l a n t, play=p l ay
please=p l ee z, pleasure=p l e zh er, poem=p oh uh m, poor=p uu r, post=p oh s t
potato=p uh t ay t oh, power=p ow er, practice=p r a k t i s, pregnant=p r e g n uh n t
present=p r e z uh n t, pretty=p r i t ee, problem=p r ah b l uh m, prom=p r ah m
promise=p r ah m i s, proud=p r ow d, prove=p r oo v, pull=p uu l, puppy=p uh p ee
purple=p er p uh l, push=p uu sh, put=p uu t, puzzle=p uh z uh l
question=k w e s ch uh n, quick=k w i k, quiet=k w ie uh t, quit=k w i t, quite=k w ie t
rainbow=r ay n b oh, ran=r a n, rather=r a dh er, read=r ee d, ready=r e d ee, real=r ee l
really=r ee l ee, reason=r ee z uh n, red=r e d, relax=r i l a k s, remember=r i m e m b er
rest=r e s t, return=r i t er n, rich=r i ch, ride=r ie d, right=r ie t, river=r i v er
road=r oh d, robot=r oh b ah t, rock=r ah k, roll=r oh l, room=r oo m, rough=r uh f, round=r ow n d
rule=r oo l, run=r uh n
sad=s a d, safe=s ay f, said=s e d, sale=s ay l, salt=s aw l t, same=s ay m
sandwich=s a n d w i ch, saturday=s a t er d ay, save=s ay v, say=s ay, says=s e z, school=s k oo l
science=s ie uh n s, scream=s k r ee m, second=s e k uh n d, secret=s ee k r i t, see=s ee
seem=s ee m, seen=s ee n, seize=s ee z, sell=s e l, send=s e n d, september=s e p t e m b er
seven=s e v uh n, sew=s oh, shall=sh a l, share=sh e r, she=sh ee, shine=sh ie n, shop=sh ah p
shore=sh aw r, short=sh aw r t, should=sh uu d, shoulder=sh oh l d er, shouldn't=sh uu d uh n t
show=sh oh, shower=sh ow er, shut=sh uh t, sick=s i k, side=s ie d, sign=s ie n, silly=s i l ee
silver=s i l v er, since=s i n s, sing=s i ng, sister=s i s t er, sit=s i t, six=s i k s
sky=s k ie, sleep=s l ee p, slow=s l oh, small=s m aw l, smart=s m ah r t, smell=s m e l
smile=s m ie l, so=s oh, soft=s aw f t, some=s uh m, somebody=s uh m b ah d ee
someone=s uh m w uh n, something=s uh m th i ng, sometimes=s uh m t ie m z, somewhere=s uh m w e r
son=s uh n, song=s aw ng, soon=s oo n, sorry=s ah r ee, soul=s oh l, sound=s ow n d, soup=s oo p
south=s ow th, space=s p ay s, speak=s p ee k, special=s p e sh uh l, spider=s p ie d er
spring=s p r i ng, stand=s t a n d, start=s t ah r t, station=s t ay sh uh n, stay=s t ay
steak=s t ay k, still=s t i l, stone=s t oh n, stop=s t ah p, store=s t aw r, storm=s t aw r m
story=s t aw r ee, straight=s t r ay t, strange=s t r ay n j, street=s t r ee t, strong=s t r aw ng
study=s t uh d ee, such=s uh ch, sugar=sh uu g er, summer=s uh m er, sunday=s uh n d ay
sunshine=s uh n sh ie n, super=s oo p er, sure=sh uu r, surprise=s er p r ie z, sweet=s w ee t
sweetheart=s w ee t h ah r t, swim=s w i m
table=t ay b uh l, tail=t ay l, take=t ay k, talk=t aw k, tall=t aw l, taste=t ay s t
teach=t ee ch, team=t ee m, teeth=t ee th, tell=t e l, than=dh a n, thank=th a ng k, that=dh a t
the=dh uh, their=dh e r, them=dh e m, then=dh e n, there=dh e r, these=dh ee z, they=dh ay
they're=dh e r, thing=th i ng, think=th i ng k, third=th er d, thirteen=th er t ee n
thirty=th er t ee, this=dh i s, those=dh oh z, though=dh oh, thought=th aw t
thousand=th ow z uh n d, three=th r ee, through=th r oo, throw=th r oh, thursday=th er z d ay
tiger=t ie g er, tight=t ie t, till=t i l, time=t ie m, tiny=t ie n ee, tired=t ie er d, to=t oo
today=t uh d ay, together=t uh g e dh er, told=t oh l d, tomato=t uh m ay t oh
tomorrow=t uh m ah r oh, tongue=t uh ng, tonight=t uh n ie t, too=t oo, took=t uu k, top=t ah p
touch=t uh ch, tough=t uh f, toward=t aw r d, town=t ow n, toy=t oy, train=t r ay n
travel=t r a v uh l, treasure=t r e zh er, treat=t r ee t, trick=t r i k, trouble=t r uh b uh l
true=t r oo, trust=t r uh s t, truth=t r oo th, try=t r ie, tuesday=t oo z d ay, turn=t er n
twelve=t w e l v, twenty=t w e n t ee, twice=t w ie s
ugly=uh g l ee, umbrella=uh m b r e l uh, uncle=uh ng k uh l, under=uh n d er
understand=uh n d er s t a n d, until=uh n t i l, upon=uh p ah n, us=uh s, use=y oo z
usual=y oo zh oo uh l
vacation=v ay k ay sh uh n, valentine=v a l uh n t ie n, very=v e r ee, visit=v i z i t
voice=v oy s
wait=w ay t, wake=w ay k, walk=w aw k, wanna=w ah n uh, want=w ah n t, war=w aw r, warm=w aw r m
was=w uh z, wash=w ah sh, wasn't=w uh z uh n t, water=w aw t er, way=w ay, we=w ee, we're=w ee r
weak=w ee k, wear=w e r, weather=w e dh er, wedding=w e d i ng, wednesday=w e n z d ay, week=w ee k
weekend=w ee k e n d, weight=w ay t, weird=w ee r d, welcome=w e l k uh m, went=w e n t, were=w er
west=w e s t, wet=w e t, what=w uh t, whatever=w uh t e v er, when=w e n, where=w e r
whether=w e dh er, which=w i ch, while=w ie l, white=w ie t, who=h oo, whole=h oh l, whom=h oo m
whose=h oo z, why=w ie, wife=w ie f, wild=w ie l d, will=w i l, win=w i n, wind=w i n d
window=w i n d oh, wine=w ie n, winter=w i n t er, wise=w ie z, wish=w i sh, with=w i dh
without=w i dh ow t, wolf=w uu l f, woman=w uu m uh n, women=w i m i n, won=w uh n, won't=w oh n t
wonder=w uh n d er, word=w er d, work=w er k, world=w er l d, worry=w er ee, worse=w er s
worst=w er s t, worth=w er th, would=w uu d, wouldn't=w uu d uh n t, wow=w ow, write=r ie t
wrong=r aw ng
yeah=y a, year=y ee r, yellow=y e l oh, yes=y e s, yesterday=y e s t er d ay, yet=y e t, you=y oo
you're=y aw r, young=y uh ng, your=y aw r, yourself=y er s e l f
zero=z ee r oh
