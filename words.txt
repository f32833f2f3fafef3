able
about
ace
ache
acid
acre
act
add
after
age
aged
ago
aid
ail
aim
air
ale
all
ally
alone
also
am
an
and
angle
ant
any
ape
apt
arc
arch
are
area
ark
arm
army
art
arts
as
ash
ask
asp
at
ate
aunt
away
awe
axe
back
bad
bag
bait
bake
ball
ban
band
bank
bar
bare
bark
barn
base
bat
bath
bats
bay
be
beach
bead
beak
beam
bean
bear
beard
beast
beat
bed
bee
beg
bell
belt
bend
bent
best
bet
bid
big
bin
bird
bit
bite
blame
blank
blast
bleat
blend
block
bloom
blow
blue
boa
boar
board
boast
boat
bog
bold
bolt
bone
book
boot
born
both
bow
bowl
box
boy
brace
brag
braid
brain
brake
bran
brand
bread
break
bride
bright
bring
broad
brown
bud
bug
bun
burn
bus
but
buy
by
cab
cage
cake
call
calm
came
camp
can
cane
cap
cape
car
card
care
cart
case
cash
cast
cat
cats
cave
chain
chair
chalk
charm
chart
chase
chat
cheat
chill
chin
chip
chop
city
civic
clad
clam
clamp
clan
clap
claw
clay
clean
clear
clip
clock
close
cloud
coal
coast
coat
cod
code
cog
coil
coin
cold
come
cone
cook
cool
cord
core
corn
cost
cot
cow
crab
crane
crate
cream
crest
crow
crown
cry
cub
cue
cup
cure
cut
dab
dam
dance
dare
dark
dart
date
dawn
day
dead
deal
dear
deed
deer
delta
den
desert
desk
dew
dial
dice
did
die
dig
dim
din
dine
dip
dirt
dish
dive
do
doe
dog
dogs
done
door
dot
dove
down
drag
drain
draw
drawer
drawn
dream
dress
drink
drip
drive
drop
drum
dry
duck
due
dug
dune
dusk
dust
dye
each
eagle
ear
earn
ears
earth
ease
east
eat
eats
ebb
edge
edit
eel
egg
ego
egret
elf
elk
elm
else
emit
emu
end
ends
era
eve
even
ever
evil
ewe
eye
eyes
face
faces
fact
fade
fail
fair
fall
fame
fan
far
farm
fast
fat
fate
fear
feast
feat
feather
fed
fee
feed
feel
fell
fern
few
field
fig
file
fill
fin
find
fine
fir
fire
fish
fit
five
fix
flag
flame
flap
flash
flat
flaw
flea
flew
flight
flip
float
flock
flour
flow
flower
fly
foal
foam
foe
fog
fold
food
fool
foot
for
fork
form
fort
four
fowl
fox
frame
free
frog
from
front
fry
fun
fur
gain
gale
game
gap
gas
gate
gave
gaze
gear
gel
gem
get
gift
gin
girl
give
glad
glare
glass
globe
glove
glow
glyph
gnat
gnu
go
goal
goat
god
gold
gone
good
got
gown
grab
grace
grain
grape
grass
great
grid
grin
grip
groan
group
grow
growl
gum
gun
gut
had
hail
hair
half
hall
ham
hand
hard
hare
harm
harp
has
hat
hate
have
hawk
hay
he
head
heal
heap
hear
heard
heart
heat
heel
help
hem
hen
hens
her
herb
herd
here
hero
heron
hid
hide
hill
him
hint
hip
hire
his
hit
hive
hoe
hog
hold
hole
home
hood
hook
hoop
hoot
hop
hope
horn
horse
hose
host
hot
hour
house
how
howl
hub
hue
hug
hum
hunt
hut
ibis
ice
icy
idea
idle
if
ill
imp
in
inch
ink
inn
into
ion
ire
iron
is
it
item
its
ivy
jab
jade
jam
jar
jaw
jay
jet
jig
job
jog
join
joke
joy
jug
jump
just
kayak
keel
keen
keep
keg
key
kid
kin
kind
king
kit
kite
knee
knit
knot
know
lab
lace
lack
lad
lag
laid
lair
lake
lamb
lamp
land
lane
lap
lark
last
late
later
law
lawn
lay
lead
leaf
leak
lean
leap
learn
least
led
leek
left
leg
lemon
lend
less
let
letter
level
lever
lid
lie
life
lift
light
like
lime
line
link
lion
lip
list
lit
live
load
loaf
loan
lock
log
lone
long
look
loop
loot
lord
lore
lose
lost
lot
lotus
love
low
luck
mad
madam
made
maid
mail
main
make
male
man
mane
many
map
maps
mare
mark
mask
mast
mat
match
mate
may
maze
me
meal
mean
meat
meet
melon
melt
men
mend
met
mice
mile
milk
mill
mind
mine
mint
mist
mix
moat
mob
mole
mood
moon
mop
more
moss
most
moth
mouse
move
much
mud
mug
mule
must
my
nab
nag
nail
name
nap
naps
near
neat
neck
need
nest
net
nets
new
news
next
nib
nice
night
nil
nine
nip
nips
no
nod
node
none
noon
nor
north
nose
not
note
now
nun
nut
oak
oar
oars
oat
oath
oats
ocean
odd
ode
of
off
often
oh
oil
old
on
once
one
only
open
opt
or
oral
orb
ore
other
our
out
oven
over
owe
owl
owls
own
ox
pace
pack
pad
page
paid
pail
pain
paint
pair
pal
pale
palm
pan
pane
pans
park
part
parts
pass
past
pat
path
pats
paw
pay
pea
peach
peak
pear
pearl
peat
peel
peep
peg
pen
pest
pet
pets
pharaoh
phone
pie
pig
pile
pin
pine
pink
pins
pint
pipe
pit
pits
place
plain
plan
plane
planet
plant
plate
play
please
plot
plum
ply
pod
poem
poet
pole
pond
pool
poor
pop
pore
port
pose
post
pot
pots
pour
pray
prey
pride
prowl
pry
pub
pull
pun
pup
pure
put
pyramid
race
rack
radar
raft
rag
rage
raid
rail
rain
rake
ram
ran
rang
rank
rap
rare
rat
rate
rats
raven
raw
ray
reach
react
read
reading
reads
real
reap
rear
red
reed
reef
refer
regal
rent
rest
revel
reward
rib
rice
rich
rid
ride
rig
right
rim
ring
rip
ripe
rise
river
road
roam
roar
roast
rob
robe
rock
rod
rode
roe
role
roll
roof
room
root
rope
rose
rot
round
row
rub
rug
rule
rum
run
rust
rut
rye
sad
safe
sag
sage
said
sail
sale
salt
same
sand
sane
sap
sat
save
saw
say
scale
scan
scar
scare
score
scowl
scream
scribe
sea
seal
seam
seat
see
seed
seek
seen
sell
send
sent
set
sew
shade
shake
shall
shape
share
shark
she
shear
shed
sheep
shell
shine
ship
shoe
shop
shore
shot
show
shy
side
sigh
sign
silk
sin
sing
sink
sip
sir
sit
site
six
size
ski
skin
sky
slap
slate
sled
sleek
sleep
slice
slide
slip
slit
slot
slow
sly
small
smart
smile
snail
snake
snap
snare
snip
snore
snow
so
soap
soar
sob
sock
soft
soil
sold
sole
some
son
song
soon
sore
sort
soul
soup
sour
south
sow
spa
space
span
spare
spark
speak
spear
spend
spill
spin
spine
spit
spoke
spoon
sport
spot
spread
spring
spy
stab
stable
stack
stag
stage
stair
stake
stale
stall
stand
star
stare
start
state
stay
steal
steam
steel
stem
step
stew
stick
still
sting
stir
stone
stool
stop
store
storm
story
stove
strain
strand
strap
straw
stream
street
string
strip
stripe
sum
sun
sure
swan
swarm
sweat
sweet
swim
swing
sword
tab
table
tag
tail
take
tale
talk
tall
talon
tame
tan
tank
tap
tape
taps
tar
task
tax
tea
teach
teal
team
tear
tears
tell
temple
ten
tend
tenet
tent
test
than
that
the
them
then
there
they
thin
thing
think
this
those
thread
tide
tie
tied
tiger
tile
till
time
tin
tiny
tip
tips
tire
to
toad
toast
today
toe
told
tomb
ton
tone
too
tool
toot
top
tops
tore
torn
tour
tow
tower
town
toy
trace
track
trade
trail
train
tram
trams
trap
tray
tread
treat
tree
trend
trim
trip
true
trust
try
tub
tug
tune
turn
turned
turns
twin
two
under
unit
up
upon
urge
urn
us
use
used
vain
vale
van
vase
vast
vat
veil
vein
very
vest
vet
view
vine
vote
vow
wade
wag
wage
wait
wake
walk
wall
wand
want
war
ward
warm
warn
was
wash
wasp
water
wave
wax
way
we
weak
wear
web
wed
weed
week
well
went
were
west
wet
whale
what
wheat
wheel
when
where
while
whip
white
who
whole
why
wide
wife
wig
wild
will
win
wind
wine
wing
wink
winter
wire
wise
wish
wit
with
woe
wolf
won
wood
wool
word
words
wore
work
world
worm
worn
wrap
wren
write
yak
yam
yard
yarn
year
yell
yes
yet
yew
you
your
zero
zip
zone
zoo
