adultery
amatory
amorous
anal
anally
anus
anuses
areola
areolae
areolar
arousal
arousals
arouse
aroused
arouses
arousing
arsing
asexual
ass
asses
bareback
bastard
bastards
bastardy
bawd
bawdier
bawdiest
bawdily
bawds
bawdy
beefcake
bestial
bimbo
bimbos
bisexual
boink
boinked
boinking
boinks
bollix
bollixed
bollixes
bollocks
bondage
bondages
boner
boners
bonk
bonked
bonkers
bonking
bonks
boob
boobed
boobies
boobing
boobs
booby
booty
bordello
bosom
bosomed
bosomier
bosoming
bosoms
bosomy
brothel
brothels
bugger
buggered
buggers
buggery
bunghole
busty
buxom
buxomly
canoodle
carnal
carnally
castrate
castrato
chancre
chancres
chesty
cleavage
clit
clitoral
clitoris
clits
cock
cocks
coital
coitus
coituses
condom
condoms
copulate
crap
crapped
crapper
crappers
crappie
crappier
crappies
crapping
crappy
craps
cretin
cretins
cripple
crippled
crippler
cripples
crotch
crotched
crotches
cuckold
cuckolds
cybersex
dammit
damn
damnable
damnably
damned
damning
damns
debauch
deflower
dick
dicks
diddle
diddled
diddler
diddlers
diddles
diddling
diddly
dingus
dinguses
dong
donged
donging
dongs
douche
douched
douches
douching
eff
effed
effing
effs
erectile
erection
erotic
erotica
erotics
eunuch
eunuchs
fagged
fagging
falsie
falsies
fannies
fanny
fart
farted
farting
farts
fellate
fellatio
fellator
fetish
fetishes
fisting
flasher
flashers
fleshpot
floozies
floozy
fondle
fondled
fondler
fondles
fondling
foreplay
foreskin
frig
frigged
frigging
frigs
gay
gayer
gayest
gayness
gays
genital
genitals
gigolo
gigolos
glans
goddamn
gonad
gonadal
gonads
greaser
greasers
grope
groped
groper
gropers
gropes
groping
halfwit
halfwits
hardcore
harem
harems
harlot
harlotry
harlots
herpes
hetero
heteros
hickey
hickeys
hooker
hookers
hooter
hooters
hornier
horniest
horny
hos
hump
humped
humping
humps
hussies
hussy
hymen
hymeneal
hymens
imbecile
impotent
incest
incubus
jackass
kinkier
kinkiest
kinkily
kinky
knocker
knockers
labia
labial
labially
labials
labium
lech
leched
lecher
lechers
lechery
leches
leching
lesbian
lesbians
lewd
lewder
lewdest
lewdly
lewdness
libido
libidos
lingerie
lube
lubed
lubes
lust
lusted
lustful
lustier
lustiest
lustily
lusting
lusts
lusty
mammies
mammy
minx
minxes
mistress
molest
molested
molester
molests
moron
moronic
morons
naked
nakedly
necking
niggard
niggards
nipple
nipples
nonce
nookie
nooky
nubile
nude
nudely
nudeness
nuder
nudes
nudest
nudism
nudist
nudists
nudities
nudity
nutter
nutters
nymphet
nymphets
nympho
nymphos
obscene
obscener
oedipal
onanism
orgasm
orgasmed
orgasmic
orgasms
orgies
orgy
panky
pantie
panties
paramour
pecker
peckers
pederast
peepshow
penile
penis
penises
perinea
perineum
perv
pervert
perverts
pervs
phalli
phallic
phallus
pimp
pimped
pimping
pimps
pinup
pinups
pissoir
pissoirs
playboy
playboys
playgirl
ponce
ponced
ponces
poncing
poncy
poof
prepuce
prepuces
priapic
prick
pricked
pricker
prickers
pricking
pricks
prurient
pubertal
puberty
pubes
pubic
pubis
pudenda
pudendum
pussier
pussiest
putz
putzes
queer
queered
queerer
queerest
queering
queerly
queers
quickie
quickies
randier
randiest
randy
rapine
rapines
raunchy
ravish
ravished
ravisher
ravishes
rectal
rectally
rectum
rectums
ribald
ribaldry
rimming
risque
sadism
sadisms
sadist
sadistic
sadists
salacity
satyr
satyric
satyrs
schmuck
schmucks
scrota
scrotal
scrotum
seduce
seduced
seducer
seducers
seduces
seducing
semen
sensual
seraglio
sex
sexed
sexes
sexier
sexiest
sexily
sexiness
sexing
sexless
sexology
sexpot
sexpots
sexting
sexual
sexually
sexy
shag
shagged
shagging
shags
sissier
sissies
sissiest
sissy
slattern
smegma
smut
smuts
smutted
smuttier
smutting
smutty
snog
snogged
snogging
snogs
sodded
sodding
sodomies
sodomise
sodomize
sodomy
sperm
sperms
spunk
spunkier
spunks
spunky
stripper
strumpet
succubi
succubus
swinger
swingers
syphilis
tantra
tartiest
tarty
testes
testicle
testis
tit
topless
tosser
tossers
toyboy
toyboys
trollop
trollops
tryst
trysted
trysting
trysts
turd
turds
twerk
twerked
twerking
twerks
twink
twinks
unchaste
vagina
vaginae
vaginal
vaginas
venereal
vibrator
virgin
virginal
virgins
voyeur
voyeurs
vulva
vulvae
wanton
wantoned
wantonly
wantons
wazoo
wazoos
weenie
weenier
weenies
weeniest
wench
wenches
whoreish
wiener
wieners
wienie
wienies
willies
willy
womanise
womanize
