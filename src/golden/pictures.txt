add=a d
ant=a n t
ape=ay p
arm=ah r m
ash=a sh
awl=aw l
axe=a k s
ball=b aw l
bat=b a t
bear=b e r
bed=b e d
bee=b ee
bell=b e l
bird=b er d
boat=b oh t
bone=b oh n
book=b uu k
bow=b oh
box=b ah k s
boy=b oy
bug=b uh g
bun=b uh n
bus=b uh s
cake=k ay k
can=k a n
car=k ah r
cat=k a t
chair=ch e r
cheese=ch ee z
chin=ch i n
corn=k aw r n
cow=k ow
crab=k r a b
crown=k r ow n
cup=k uh p
deer=d ee r
dew=d oo
die=d ie
doe=d oh
dog=d aw g
door=d aw r
drum=d r uh m
duck=d uh k
ear=ee r
earth=er th
eel=ee l
egg=e g
eight=ay t
elf=e l f
ewe=y oo
eye=ie
fan=f a n
fir=f er
fire=f ie er
fish=f i sh
flag=f l a g
fly=f l ie
foot=f uu t
four=f aw r
fox=f ah k s
frog=f r ah g
gate=g ay t
ghost=g oh s t
glove=g l uh v
goat=g oh t
hair=h e r
ham=h a m
hand=h a n d
hare=h e r
hat=h a t
hay=h ay
head=h e d
heart=h ah r t
hen=h e n
hill=h i l
hoe=h oh
hook=h uu k
house=h ow s
ice=ie s
inn=i n
jam=j a m
jar=j ah r
jay=j ay
jet=j e t
key=k ee
king=k i ng
kite=k ie t
knee=n ee
knot=n ah t
lamb=l a m
leaf=l ee f
leg=l e g
light=l ie t
lip=l i p
lock=l ah k
log=l aw g
ma=m ah
mail=m ay l
man=m a n
mare=m e r
mat=m a t
mitt=m i t
mole=m oh l
moon=m oo n
moth=m aw th
mouse=m ow s
mouth=m ow th
mow=m oh
nail=n ay l
nest=n e s t
net=n e t
nose=n oh z
note=n oh t
nun=n uh n
nut=n uh t
oak=oh k
oar=aw r
oil=oy l
one=w uh n
owl=ow l
pan=p a n
paw=p aw
pea=p ee
pear=p e r
pen=p e n
pie=p ie
pig=p i g
pin=p i n
pot=p ah t
queen=k w ee n
rain=r ay n
ram=r a m
rat=r a t
ray=r ay
ring=r i ng
root=r oo t
rose=r oh z
sail=s ay l
saw=s aw
sea=s ee
seal=s ee l
seed=s ee d
shell=sh e l
ship=sh i p
shoe=sh oo
snail=s n ay l
snow=s n oh
sock=s ah k
star=s t ah r
sun=s uh n
swan=s w ah n
tea=t ee
ten=t e n
tent=t e n t
thigh=th ie
thorn=th aw r n
thumb=th uh m
tie=t ie
toe=t oh
tooth=t oo th
tree=t r ee
tub=t uh b
two=t oo
up=uh p
urn=er n
van=v a n
vase=v ay s
vine=v ie n
wall=w aw l
wand=w ah n d
watch=w ah ch
wave=w ay v
web=w e b
weigh=w ay
well=w e l
whale=w ay l
wheat=w ee t
wheel=w ee l
wig=w i g
wing=w i ng
witch=w i ch
wood=w uu d
worm=w er m
yak=y a k
yam=y a m
yarn=y ah r n
yawn=y aw n
zip=z i p
zoo=z oo
