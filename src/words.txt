# The built-in words, grouped by the sound that they end on. README.md describes the format.
ab: cab crab dab drab grab jab lab slab stab tab
able: able cable fable gable label sable stable table unable
ace: ace base brace case chase embrace erase face grace lace pace place race replace space suitcase
ace: trace
ack: attack back black clack crack jack knack lack pack plaque quack rack rucksack sack shack slack
ack: snack stack tack track unpack yak
acket: bracket jacket packet racket
act: act exact fact intact pact tact
ad: add bad clad dad fad glad had lad mad nomad pad sad
ade: afraid aid arcade blade braid cascade delayed fade glade grade jade laid made maid paid parade
ade: played raid serenade shade spade stayed trade wade
ag: bag brag crag drag flag lag nag rag sag snag stag tag wag zigzag
age: age cage engage gauge page rage sage stage wage
ail: ale bale derail detail exhale fail frail gale hail inhale jail kale mail nail pail pale quail
ail: rail sail sale scale snail stale tail tale trail vale veil wail whale
ain: brain cane chain crane drain explain gain grain lane main mane pain pane plain plane rain
ain: refrain reign remain sane slain stain strain terrain train vain vane vein wane
aint: faint paint quaint saint
air: affair air aware bare bear beware care chair compare dare despair fair fare flair flare glare
air: hair hare lair mare nowhere pair pear prayer rare repair scare share snare spare square stair
air: stare swear their there wear where
ake: ache awake bake brake break cake daybreak fake flake lake make mistake opaque quake rake sake
ake: shake snake stake steak take wake
all: all ball call crawl fall hall haul mall rainfall recall scrawl shawl small snowfall sprawl
all: squall stall tall wall
am: clam cram dam exam ham jam lamb ram slam swam tram yam
ame: aim became blame came claim fame flame frame game name same shame tame
amp: camp champ clamp cramp damp lamp ramp stamp tramp
an: ban began bran can caravan clan fan man pan plan ran scan span tan than van
ance: advance chance dance glance prance stance trance
and: and band bland brand expand gland grand hand land sand stand strand
andle: candle handle sandal scandal
ang: bang clang fang gang hang pang rang sang slang sprang twang
ange: arrange change exchange range strange
anger: danger manger ranger stranger
angle: angle dangle jangle spangle tangle
ank: bank blank clank crank drank flank frank plank prank rank sank tank thank
ant: ant chant enchant grant pant plant rant slant
ap: cap clap flap gap lap map nap overlap sap scrap slap snap strap tap trap wrap
ape: ape cape drape escape grape scrape shape tape
aper: caper paper taper vapor
ar: afar ajar are bar bazaar car cigar far guitar jar scar spar star tar
ard: card discard guard hard lard regard shard yard
arge: barge charge large
ark: arc ark bark dark embark lark mark park remark shark skylark spark stark
arm: alarm arm charm farm harm
arn: barn darn yarn
arp: carp harp sharp
arriage: carriage marriage
arrow: arrow barrow marrow narrow sparrow
art: apart art cart chart dart depart heart part smart start tart
arting: darting parting starting
ash: ash cash clash crash dash flash lash rash sash smash splash trash
ask: ask bask flask mask task
ass: brass class glass grass pass
ast: blast cast fast forecast last mast passed past vast
aste: haste paste taste waist waste
at: acrobat bat cat chat fat flat gnat hat mat pat rat sat that vat
atch: batch catch hatch latch match patch scratch snatch thatch
ate: await bait crate create date debate eight fate freight gate grate great hate late mate plate
ate: rate skate slate state straight wait weight
ath: bath path
ation: creation duration location nation relation station vacation
atter: batter chatter clatter matter patter platter scatter shatter
attle: battle cattle rattle
ave: brave cave crave gave grave pave save shave wave
avel: gravel travel unravel
aw: awe claw draw flaw gnaw jaw law paw raw saw straw thaw
awk: chalk hawk squawk stalk talk walk
awn: dawn drawn fawn lawn prawn yawn
ax: axe relax tax tracks wax
ay: astray away ballet bay bouquet cafe clay day decay delay display gray grey halfway hay holiday
ay: jay lay may obey pay play pray railway ray say sleigh spray stay stray subway sway they today
ay: tray way weigh
aze: ablaze amaze blaze daze days gaze glaze graze haze maze phase phrase praise raise
azy: crazy daisy hazy lazy
each: beach beech each peach reach screech speech teach
eam: beam cream daydream dream gleam moonbeam scheme scream seam seem steam stream team theme
eason: reason season treason
east: beast east feast least priest yeast
eather: feather heather leather tether together weather whether
eck: check deck fleck neck peck speck trek wreck
ect: collect connect direct effect expect neglect protect reflect
ed: ahead bed bled bread dead dread fed fled head instead led red said shed sled sped spread thread
ed: tread unsaid wed
edge: edge hedge ledge pledge sledge wedge
ee: agree bee degree fee flea flee free glee key knee plea sea see she ski spree tea three tree
eece: cease fleece geese niece peace piece release
eed: agreed bead bleed creed deed feed freed greed heed indeed need plead reed seed speed tweed weed
eef: beef belief brief chief grief leaf reef relief thief
eek: antique beak bleak cheek creak creek leak meek peak peek seek shriek sleek speak squeak streak
eek: unique weak week
eel: conceal deal eel feel heal heel keel kneel meal peal peel reel reveal seal squeal steal steel
eel: wheel zeal
eeld: field shield wield yield
een: bean between canteen clean green keen lean machine marine mean queen ravine routine scene
een: screen seen serene sheen unseen
eep: asleep cheap creep deep heap keep leap peep reap sheep sleep steep sweep weep
eer: appear cheer clear dear deer ear fear frontier gear hear here mere near peer pier sheer sincere
eer: souvenir spear sphere steer year
eet: beat cheat complete eat feat feet fleet greet heat meat meet neat receipt repeat retreat seat
eet: sheet sleet street sweet treat wheat
eeth: beneath heath teeth wreath
eeve: believe eve grieve leave receive sleeve weave
eez: bees breeze cheese ease freeze keys please seas seize sneeze squeeze tease these trapeze trees
eft: cleft deft left theft
eg: beg egg keg leg peg
elf: elf herself himself itself myself self shelf
ell: bell carousel cell dwell farewell fell hotel sell shell smell spell swell tell well yell
ellow: bellow cello fellow mellow yellow
elt: belt dealt dwelt felt knelt melt
em: gem hem stem them
ember: december ember member november remember
en: den glen hen men pen ten then when wren
ence: dense fence hence immense pence sense suspense tense
end: ascend bend blend descend end friend lend mend pretend send spend tend weekend
ender: fender gender slender splendor tender
ent: bent cent dent event lament lent meant rent scent sent spent tent went
ept: crept kept slept swept wept
erry: berry bury cherry ferry merry very
ess: address bless caress chess confess dress express guess less mess press unless yes
est: best blessed chest crest guest jest nest quest request rest test vest west zest
et: bet debt duet forget fret get jet let met net pet regret set sunset sweat threat vet wet yet
eth: breath death
etter: better letter sweater
ettle: kettle metal nettle petal settle
ever: clever ever forever however never whenever
ice: advice dice ice mice nice paradise price rice slice spice twice
ick: brick chick click flick kick lick pick quick sick stick thick tick trick wick
icker: flicker quicker sticker ticker wicker
icket: cricket picket thicket ticket wicket
id: bid did grid hid kid lid skid slid squid
iddle: fiddle middle riddle
ide: aside beside bride collide cried decide divide glide guide hide inside outside pride ride
ide: seaside side sighed slide stride tide tried wide
idge: bridge fridge ridge
ife: knife life strife wife
ift: adrift drift gift lift rift shift sift swift
ig: big dig fig jig pig rig sprig twig wig
ight: alight bite bright daylight delight fight flight fright height invite kite knight light
ight: midnight might night polite quite right sight site slight sunlight tight tonight twilight
ight: white write
ike: alike bike hike like pike spike strike
ild: child mild smiled wild
ile: aisle awhile exile file isle mile pile smile style tile while
ilk: milk silk
ill: bill chill daffodil drill fill hill mill quill shrill sill skill spill still thrill till until
ill: will windmill
illow: billow pillow willow
ilt: built guilt kilt quilt tilt wilt
im: brim dim grim him hymn limb rim skim slim swim trim whim
ime: chime climb crime dime grime lime mime prime rhyme sublime thyme time
immer: dimmer glimmer shimmer simmer swimmer
in: begin bin chin din fin grin inn kin pin sin skin spin thin tin twin violin win within
ind: behind bind blind find grind kind mind remind signed unwind
ine: brine design dine divine fine line mine nine pine shine shrine sign skyline spine sunshine
ine: twine vine wine
ing: bring cling fling king ring sing sling spring sting string swing thing wing
inger: finger linger
ingle: jingle mingle shingle single tingle
ink: blink brink clink drink ink link pink rink shrink sink think wink
inkle: crinkle sprinkle twinkle wrinkle
int: flint glint hint mint print sprint squint tint
inter: printer splinter winter
ip: chip clip dip drip flip grip hip lip rip ship sip skip slip strip tip trip whip zip
ipe: pipe ripe stripe swipe type wipe
ire: admire choir desire dire entire fire hire inspire spire tire wire
ish: dish fish swish wish
iss: abyss bliss dismiss hiss kiss miss this
ist: exist fist insist kissed list missed mist twist wrist
istle: bristle thistle whistle
it: admit bit fit flit grit hit kit knit lit moonlit pit quit sit split wit
itch: ditch itch pitch rich stitch switch which witch
itten: bitten kitten mitten smitten written
itter: bitter glitter litter
itty: city ditty gritty pity pretty witty
iv: forgive give live sieve
ive: alive arrive dive drive five hive revive strive survive thrive
iver: deliver quiver river shiver sliver
ix: bricks fix mix six sticks tricks
ize: arise cries disguise eyes flies lies prize rise sighs size skies sunrise surprise wise
oad: abode code load mode ode owed railroad road rode toad
oak: awoke broke choke cloak croak folk joke oak smoke soak spoke stroke woke yolk
oal: bowl coal control foal goal hole mole pole role roll scroll shoal sole soul stole stroll toll
oal: whole
oam: chrome comb dome foam gnome home roam
oast: almost boast coast ghost host most post roast toast
oat: afloat boat coat float goat moat note oat overcoat quote raincoat remote throat vote wrote
ob: cob job knob mob rob sob throb
ock: block clock dock flock frock knock lock mock rock shock sock stock unlock
ocket: locket pocket rocket socket
od: cod nod odd plod pod rod
og: bog clog cog dog fog frog hog jog log smog
oh: aglow ago although below blow crow dough echo flow foe glow grow hello know low meadow owe
oh: rainbow row sew shadow show slow snow though throw toe window woe
oice: choice rejoice voice
oil: boil coil foil oil soil spoil toil
oin: coin join
old: behold bold cold fold gold hold marigold old rolled scold sold told unfold untold
ollow: follow hollow swallow wallow
ond: beyond blond bond fond pond wand
one: alone blown bone cone drone flown groan grown known loan lone moan own phone shown stone throne
one: thrown tone unknown zone
ong: along belong birdsong gong long song strong throng wrong
only: lonely only
oo: adieu anew blew blue brew canoe chew clue crew dew drew due few flew glue grew hue knew new
oo: overdue queue shoe stew through too true two undo view who you zoo
ood: could good hood should stood wood would
oof: aloof proof roof
ook: book brook cook crook hook look nook notebook rook shook took
ool: cool fool pool rule school spool stool tool
oom: bloom boom broom doom gloom groom loom perfume plume room tomb whom zoom
oon: balloon cocoon dune june lagoon maroon monsoon moon noon prune soon spoon swoon tune
oop: droop group hoop loop scoop soup stoop swoop troop
oose: goose juice loose moose spruce truce
oot: boot chute commute flute fruit hoot lute mute pursuit root salute shoot suit
ooth: booth tooth truth youth
oove: groove improve move prove remove
ooze: amuse blues bruise choose cruise lose muse news shoes snooze
op: chop crop drop flop hop mop pop raindrop rooftop shop stop top
ope: antelope elope envelope hope rope slope soap
or: adore before chore core door encore explore floor four ignore more oar pour roar score seashore
or: shore snore soar store wore
ord: aboard afford board chord cord hoard lord reward sword toward ward
ork: cork fork pork stork
orm: form perform platform storm swarm warm
orn: adorn born corn forlorn horn mourn scorn sworn thorn torn unicorn warn worn
orning: morning mourning warning
orrow: borrow sorrow tomorrow
orse: coarse course force hoarse horse source
ort: court fort passport port report resort short sort sport
orth: forth fourth north
ory: glory story
ose: chose compose doze froze goes hose nose prose repose rose suppose those
oss: across boss cross gloss loss moss toss
ost: cost crossed frost lost tossed
ot: blot cot dot forgot got hot knot lot not plot pot shot slot spot teapot trot yacht
oth: broth cloth froth moth
other: another brother mother other smother
otion: devotion emotion lotion motion notion ocean potion
ought: bought brought caught fought ought sought taught thought
ounce: announce bounce ounce pounce
ound: around astound bound drowned found ground hound mound pound profound round sound
our: devour flour flower hour power shower sour tower
ouse: blouse house mouse spouse
out: about devout doubt drought out scout shout spout sprout trout without
outh: mouth south
ove: above dove glove love shove
over: clover over rover
ow: allow bough brow cow how now plow somehow vow
owd: allowed aloud cloud crowd loud proud shroud
owl: fowl growl howl owl prowl scowl
own: brown clown crown down drown frown gown noun sundown town
ox: box clocks fox locks paradox rocks socks
oy: ahoy annoy boy coy destroy enjoy joy toy
ub: club cub grub hub pub rub scrub shrub tub
ubble: bubble double rubble stubble trouble
uck: buck cluck duck luck pluck struck stuck truck tuck
ud: blood bud flood mud thud
uddle: cuddle huddle muddle puddle
ude: brood crude food mood rude solitude
udge: budge fudge grudge judge nudge smudge trudge
uff: bluff cuff enough fluff gruff puff rough stuff tough
ug: bug dug hug jug mug plug rug shrug slug snug tug
ull: dull gull hull lull seagull skull
um: become come crumb drum gum hum numb plum some strum sum thumb
umber: cucumber lumber number slumber
umble: crumble fumble grumble humble mumble rumble stumble tumble
ummer: drummer summer
ump: bump jump lump plump pump stump thump
un: begun bun done fun none nun one run someone son spun sun ton undone won
unch: bunch crunch hunch lunch munch punch
under: asunder blunder plunder thunder under wonder
ung: among clung flung hung lung rung sprung stung sung swung tongue young
unk: bunk drunk junk monk shrunk skunk sunk trunk
unnel: funnel tunnel
unny: bunny funny honey money sunny
unt: blunt front grunt hunt shunt stunt
up: cup pup teacup
ur: blur fur her prefer purr sir spur stir were
urch: birch church lurch perch search
urd: absurd bird blurred heard herd songbird stirred third word
urk: jerk lurk quirk smirk work
url: curl earl girl pearl swirl twirl unfurl whirl
urn: burn churn earn fern learn return stern turn urn yearn
urry: curry flurry hurry scurry worry
urse: curse nurse purse rehearse reverse universe verse worse
urst: burst cursed first thirst worst
urt: alert dirt flirt hurt shirt skirt
urth: berth birth earth mirth worth
urve: curve deserve nerve observe serve swerve
us: bus fuss plus terminus thus
ush: blush brush crush flush gush hush lush rush slush thrush
usk: dusk husk musk tusk
ust: crust dust gust just must rust stardust thrust trust
ut: but cut hut nut rut shut strut
utch: clutch much such touch
utter: butter clutter flutter gutter mutter shutter stutter utter
y: buy cry die dry eye firefly fly fry goodbye high july lie lullaby nearby pie reply rye shy sigh
y: sky sly spy tie try why

# These have no rhyme here, so each has a sound of its own.
amber: amber
angel: angel
autumn: autumn
engine: engine
evening: evening
garden: garden
harbor: harbor
journey: journey
lantern: lantern
luggage: luggage
orange: orange
poem: poem
poet: poet
porter: porter
purple: purple
quiet: quiet
secret: secret
signal: signal
silence: silence
silver: silver
the: the
umbrella: umbrella
velvet: velvet
voyage: voyage
whisper: whisper
wind: wind
wolf: wolf
world: world
