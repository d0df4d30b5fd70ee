abbey abbot ability absence abyss acacia academy accident ace acid acorn acre acrobat acronym action
activity actor actress adage adapter adder addict addition admiral adult adverb advert aerial affair
agency agenda agent aide ailment airfield airline airlock airplane airport airship airway aisle
albino album alcove alder ale alibi alien alkali alley alleyway alliance alloy almanac almond alpaca
alphabet altar altitude alto amateur ameba amoeba amulet anaconda anagram analogy analyst ancestor
anchovy anecdote angel angler animal ankle anklet ant anteater antelope antenna anthem anthill
antidote antique antler anvil ape aphid apology apostle appetite apple apricot apron aptitude
aquarium aqueduct arbor arcade archer archway area arena argument aria armada armchair armful armpit
army aroma arrival arrow arsenal art artery article artisan artist ash aspect aspen assembly asset
aster asterisk asteroid athlete atlas atom attacker attic attitude attorney audience auditor auk
aunt aura aurora author auto autumn avenue aviary aviator avocado awl awning axiom axle azalea babe
baboon baby backbone backdrop backlog backpack backup backyard badge bagel bagpipe bailiff baker
bakery balcony ball ballad ballet balloon ballot ballroom balm balsa bamboo banana bandana bandanna
bandit banjo banker banner banquet barb barbecue barber bard baritone barn barnacle baron barrel
barrier barrow basement basin basket bassoon bath bathmat bathrobe bathroom bathtub baton battery
bauble bay bayou bazaar beach beacon bead beagle beak beaker bean beard bearer beast beauty beaver
bed bedbug bedpost bedroom bedsheet bee beech beehive beer beet beetle beggar beginner begonia being
belfry belief believer bell belly beluga bench beret berry beverage bib bicycle bidder bikini bin
binder biplane birch bird birdbath birdcage birdsong birth birthday biscuit bishop bistro bit
blackout blade blanket blazer blemish blender blessing blimp blip blizzard blob bloc blouse blowfish
bluebell bluebird boa boar boat bobbin bobcat body boiler bolero bonanza bone bonfire bongo bonnet
bonus bookcase bookend booklet bookmark bookshop bookworm boon booth borough botanist bottom bough
boulder boundary bounty bouquet bout boutique boxcar boxer boy bracelet bracket brain bramble brat
bravo bread breaker breast breath breeze brewery brick bride brigade brochure broker bronco brooch
brook broom broth brother brow brownie browser brunch brute bucket buckeye buddy buffet buggy bugle
builder building bulb bulkhead bull bulldog bullet bulletin bullfrog bulwark bumper bun bungalow
bunker bunny bureau burger burglar burr burrito burro bus bush bushel business butcher butler
buttress buyer buzzard buzzer byte byway cab cabana cabaret cabbage cabin cabinet cable caboose
cache cad cadence cadet cafe cairn caldron calendar caller calorie camel camellia cameo camera
camper campfire campsite campus canal canary candle candy cane cannon canoe canopy cantata canteen
canvas canyon cape capital capsule captain caption captive captor capybara car carafe caramel carat
caravan carcass card cardigan cardinal career caribou carnival carousel carpet carriage carrier
carrot carton cartoon case cashew cashier casino cask casket castle cat catalog catapult category
caterer cauldron cavalier caveat cavern cavity cedar ceiling cell cellar cello cent centaur century
cereal ceremony chalet chalice chamber champ champion chap chapati chapel chaplain chapter charade
chariot charity charter chasm checkout checkup cheek cheese cheetah chef chemical chemist cherry
cherub chest chestnut chick chicken chickpea chief chimney chimp chin chink chipmunk chive choice
choir chord chore chorus chowder chum chunk church chute cicada cider cigar cinder cinema cipher
circuit circus cistern citadel citation citizen city civilian claimant clam clan clarinet classic
clause clearing clef cleft clerk client cliff climate climax climber clinic clipper clod closet
closure cloth clove clover clue coal coaster cob cobbler cobra cobweb cockatoo cockerel cockle
cockpit cocktail coconut cocoon coffee coffin cog cola collar college collie cologne colon colonel
colony colt column coma combo comedian comedy comet comic comma commando commuter company compass
complex composer computer comrade con concept concert concerto condo condor cone conflict consul
consumer content context contract convoy cookbook cookie coop coot copier coral cord core corgi
corolla corona coronet corporal corridor corsage corset costume cot cottage couch cougar council
country county coupling coupon courier course courtesy courtier cousin cove coven cow coward cowbell
cowboy cowl coworker coyote crab cracker crag crate crater crawler crayon creation creator creature
creditor creed creek crepe crescent crevice crew crib cricket crime crisp critic crock crocus crone
crook crossing crowbar cruiser crumb crumpet crusade crusader crust crutch crypt crystal cub cubicle
cuckoo cucumber culprit cult culture cupboard cupcake cupful cupola cur curator curd curfew curio
currant current curry cursor curtain custom customer cutlass cutlet cutter cyclist cyclone cygnet
cylinder cymbal cynic cypress cyst dad daffodil dagger dahlia dairy daisy dale dame damsel dancer
dandy danger database daughter day daybed daydream deacon deadline dealer dean dear death debt
debtor debut decade decimal decision decoy deed defect defender defense degree deity delegate deli
delicacy delivery dell delta deluge demo demon den dentist depot depth deputy deserter designer desk
desktop dessert destiny detector detour device devil dewdrop diabetic diagram dialect dialog diamond
diaper diary digit dilemma dime dimple diner dinghy dinner dinosaur diorama diploma diplomat
director dirge disaster disc disciple disco discount disease disguise disk distance district ditty
diva divan diver doctor doctrine document dodo doe dog doll dollar dollop dolphin dolt domain dome
donkey donor donut door doorbell doorknob doormat doorstep doorstop doorway dorm doughnut dove dowel
downpour dozen dragon drake dram drama drawer drawing dreamer dresser driver driveway droplet
dropout drought drug druid drummer drunkard dryer duchess duckling duct dud dude duet dugout duke
dummy dumpling dunce dune dungeon duo dustbin duster dustpan duty duvet dwelling dynamo dynasty
eagle eaglet ear eardrum earl earlobe earmuff earphone earplug earring earwig easel eater eclair
economy eddy edifice edition editor educator eel effigy effort egg eggcup eggplant eggshell ego
egret eighth elbow elder election elective electron elegy element elephant elevator elite elixir elk
ellipse elm embassy ember emblem embryo emerald emigrant emissary emoji emotion emperor empire
employee employer empress emu enamel enclave encore endeavor ending enemy energy engine engineer
engraver enigma enquiry ensemble ensign entity entrance entrant entree entry envelope envoy enzyme
eon epic epidemic epilogue episode epitaph epitome equation equator equinox era eraser errand error
eruption escapade escapee espresso essay essayist essence estate estimate estuary ethic eulogy euro
evacuee eve evening event evil ewe ewer exam examiner example excerpt exchange exercise exertion
expanse expense expert explorer extender extent extra eyeball eyebrow eyeglass eyelash eyelet eyelid
eyesore fable fabric facade facet facility fact factory fad failure fair fairway fairy faith fajita
falcon falconer family famine fanatic fandango fanfare fang fantasy farce farmer farmhand farmyard
fastener fatality fate father faucet faun feat feather fedora fee feeder feeling fellow felon female
fender fennel fern ferret festival fete fever fiasco fiber fiction fiddler fiend fiesta fife fifth
fig fighter figurine filament fillet filly fin final finale finch finger fir fireball firefly
fireside firework fisher fishhook fishnet fissure fist fixture fjord flagon flagpole flagship
flamingo flannel flapjack flask flat flatfish flaw flea fleck fleece fleet flier flight flint
flipper floe florist flotilla flounder flour flue fluid fluke flume flurry flute flyer foal fob foe
foghorn folder folio folk follower folly font food football foothill foothold footnote footpath
footstep fop foray forearm forecast forehead forest forester forgery forklift formula fort fortress
fortune forum fossil founder fountain fox foxglove foyer fraction fragment fraud freak freckle
freesia freeway freezer fresco friar fridge friend frigate fright frill fringe fritter frock frog
frond front frontier fruit fuchsia fugitive function funeral fur furnace furrow fury fuselage future
gable gadget gaffe gait gala galaxy gale galleon gallery galley gallon gambit gambler gander gang
gangster gangway gap garage gardener gardenia gargoyle garland garment garnet garret garter gas
gasket gate gateway gavel gazebo gazelle gazette gearbox gecko geek gem gemstone gender gene general
genie genius genre gent gerbil germ geyser gherkin ghost ghoul giant gibbon gig gill gimmick giraffe
girder girdle girl girth gizmo glacier glade gland glass glen glider glitch glob globe glory
glossary glove glutton gnat gnome gnu goal goalie goat goblet goblin god goddess goldmine golfer
gondola gong goon gopher gorilla gosling gospel gourd gourmet governor gown graduate grain gram
grammar granary grandma grandpa grandson granny grape grass grater grave gravy green greeting
gremlin grid griddle griffin grocer grocery groove grotto grove growth grub grudge guardian guava
guest guild guitar gulf gull gully gum gumdrop gun gunboat guru gutter guy gym gymkhana gymnast
habit habitat hacienda hag haiku hair haircut hairline hairpin hall hallmark hallway halo ham hamlet
hammock hamster handbag handbook handcart handcuff handful handler handout handrail handset hangar
hanger hardship hare harmony harpist harpoon hart hat hatchery hatchet haven hayloft haystack hazel
hazelnut headache headband header headlamp headland headline headrest headset hearing heart hearth
heater heath heaven hedgehog hedgerow heel heifer height heir heiress heirloom heist helm helmet
helper helpline hen herb hermit heroine heron herring hexagon hiccup hickory hideout highland
highway hiker hill hillock hillside hilltop hilt hind hip hippo history hive hobby hobo holder
holiday hollow holly hologram holster home homeland homonym honey honeybee hood hoodie hoop horde
horizon hormone horn hornet horror horse horsefly hospital hostage hostel hostess hotel hothouse
hour housefly hovel hub hubcap hue hulk hull human hump hunk hunter husband husk husky hut hutch
hyacinth hybrid hydrant hyena hymn hyphen ibex ibis iceberg icebox icecap icicle icon idea ideal
idealist identity idiom idiot idler idol idyll igloo iguana illness illusion image imp impala
importer impostor impulse inchworm incident incisor income increase industry infant infantry inferno
informer injury inkblot inkling inkpot inkstand inkwell inlay inlet inmate inn inning input inquest
inquiry insect inset insider insight insole instance instant instep instinct insurer intake integer
intercom interest interior interval intro intruder invader invalid inventor investor invoice ion
iota iris irony island islander isle islet isotope issuer italic item ivory ivy jackal jackdaw
jacket jackpot jaguar jailbird jailer jalapeno jalopy jamb jamboree janitor jaunt javelin jaw
jawbone jawline jay jeep jelly jersey jester jetliner jetpack jetty jewel jeweler jib jig jigsaw job
jockey jogger joiner joint joist jojoba joker jonquil joule journal jowl joy joyride joystick
jubilee judgment judo jug juggler jukebox jumbo jumper jumpsuit junction jungle junior juniper
junkyard juror jury justice juvenile kangaroo kazoo kebab keel keeper keepsake keg kennel kerchief
kernel kestrel ketch kettle keyboard keyhole keynote keypad keystone keyword khaki kickback kickoff
kidney killer kiln kilo kilogram kilowatt kilt kimono kind king kingdom kingpin kink kiosk kipper
kit kitchen kite kitten kitty kiwi knack knapsack knave knee kneecap kneepad knitter knob knocker
knockout knoll knuckle koala koi kudu lab laborer lad ladder lady ladybird ladybug lagoon lair lake
lakebed lamb lamp lamppost landfill landform landing landlady landlord landmark lane language
lantern lanyard lapel laptop lapwing larch larder lark lasagna laser lass lasso latchkey lathe
latitude lattice launcher laundry laurel law lawmaker lawn lawsuit lawyer layout layover leader
leaflet league learner ledge ledger leech leek leg legacy legend legion legume lemming lemon lemur
length lens lentil leopard leotard lesson letter lettuce levee lever liar library libretto licensee
lichen lid lido lifeboat lifeline lifespan lifetime ligament lighter lilac lily limb lime limerick
limo limpet linchpin linden linen liner linguist lining linnet lintel lion lioness lip lipstick
liquid listener liter liver lizard llama lobe lobster local location locker locket lockout locust
lodger lodging loft logbook logjam logo lollipop loner longboat lookout loon loophole lord lorry
loser loss lot lotion lottery lotus lout lovebird lover lowland lozenge lullaby lunchbox luncheon
lung lute luxury lynx lyre lyric macaroon macaw mace machine mackerel macro maestro magazine maggot
magician magnate magnet magnolia magpie maid maiden mailbox mainland mainsail major maker malady
male mall mallard mallet malt mama mammal mammoth manager manatee mandolin mane manger manhole
manner manor mansion mantel mantle mantra manual maple maraca marathon marble mare margin marigold
marimba marina marine mariner marker marmot marquee marriage marrow marsh marshal mart marten
martini martyr mascot mason mast mastiff mat matchbox material matinee matron mattress maw maxim
mayfly mayor maypole maze meadow meal mealtime meaning meat mechanic medal medicine medley meerkat
meeting melody melon member memento memo memoir memorial memory mentor menu merchant mercy merger
mermaid mesa message metal metaphor meteor meter method metro microbe middle midfield midge mile
milkmaid milkweed miller million millpond mimic mimosa minaret miner mineral minister mink minnow
minor minstrel minute miracle mirage miser misery misfit mishap missile mission mistress mite mitt
mitten mixer mixture moat mobile moccasin mode modem module molar mole molecule molehill mollusk mom
moment mongoose mongrel monk monkey monocle monopoly monorail monsoon monster month monument mood
moon moonbeam moped moral morning morsel mortal mortar mosaic mosque moss mote motel moth mother
motif motion motive motor motorist motto mound mountain mousse mouthful movement movie mower muffin
muffler mulberry mule mummy mural muscle museum mushroom musical musician musket muskrat mussel
mustache mustang mutant mutiny mutt mystery myth nanny nape napkin narrator narwhal nation native
nature nave navel navy nebula neck necklace necktie neighbor nephew nerd nerve nestling nettle
network neuron neutron newborn newcomer newscast newt nib niche nickel nickname niece night nightcap
nightie nightjar ninja ninth nitwit noble node nodule noise nomad nominee noodle nook noose norm
nostril notebook notecard notepad notion noun nova novel novelist novella novelty novice nozzle
nuance nub nugget nuisance numeral nun nursery nut nuthatch nutmeg nutrient nutshell nylon nymph oaf
oak oar oarlock oat oatcake oath obelisk objector oblong oboe oboist observer obstacle ocarina
occasion occupant ocean ocelot octagon octave octet octopus oddity ode odor odyssey offender offense
offering office officer official offshoot ogre oilcan oilfield oilskin ointment okapi okra olive
omega omelet omen omission omnibus omnivore one onion onlooker onset opal opener opening opera
operator operetta opinion opossum opponent opposite optician optimist option oracle orange orator
oratorio orb orca orchard orchid ordeal ore organ organism organist origin original oriole ornament
orphan osprey ostrich otter ottoman ounce outage outbreak outburst outcast outcome outcrop outcry
outfield outfit outhouse outing outlet outlier outlook outpost output outrage outsider oval ovation
oven overcoat overpass overture owl owlet owner oxcart oxide oyster pacifier pacifist packet pact
paddock paddy padlock pageant pagoda pail pain paintbox painter painting pal palace palate palette
pallet palm pamphlet panacea pancake panda pane panel panelist pang panorama pansy panther pantry
papa papaya paper parable parabola paradox parakeet parasite parasol parcel parent parish parka
parkway parlor parody parrot parsnip parson particle partner party passage passion passport password
pastel pastime pastor pastry pasture patent path pathway patient patio patriot patron pattern patty
pauper pavement pavilion pawnshop paycheck payment payroll pea peach peacock peanut pear pearl
peasant pebble pecan peddler pedestal peephole pelican pellet penalty pencil pendant pendulum
penguin pennant penny pension pentagon peony perfume pergola peril period person persona peso pest
pestle petal petition petrel petunia pew phantom pharaoh pheasant phoenix photo physique pianist
piano piazza piccolo picket pickup picnic pie pier pig pigeon piglet pigment pigsty pigtail pike
pilchard pilgrim pill pillar pillow pimento pimple pinata pinecone pinhole pinnacle pint pinto
pinwheel pioneer pip pipeline piper pipette piranha pirate pistol piston pita pitcher pitfall pixel
pixie pizza placard placebo plaid plain planet plank planner planter plaque plastic plateau platform
platter platypus player playmate playpen plaza plea pleasure plight plinth plover ploy plum plumber
plume plural pod podium poem poet pointer poker pole policy polka pollster polyp pompom poncho pond
pontoon pony ponytail pooch poodle pope poplar poppy porch porpoise port portal porter porthole
portico portion portrait position posse possum postbox postcard poster postmark posture posy pothole
potion potluck potter pouch practice prairie pram prank prawn prayer preacher predator preface
prefix prelude premier premise premium presence pressure pretzel pride priest primate primrose
prince princess printer priority prism prison prisoner pro problem prodigy producer product profile
program prologue prom promoter prong pronoun proof property prophet proposal prospect protein
protocol proton proverb provider province prow proxy pub puck pudding puddle pueblo puffin pug
pulley pulpit puma pumpkin pun punk pup pupil puppet puppy purchase purpose purse pursuit pushcart
pylon pyramid pyre python quad quadrant quagmire quail quality qualm quandary quantity quark quart
quarter quartet quasar quay queen question quiche quill quince quintet quirk quitter quokka quorum
quota quotient rabbi rabbit raccoon racer racket radar radiator radio radish raffle raft rafter rag
raider railcar railing railroad railway rainbow raincoat raindrop raisin rambler rampart ranch
rancher ranger ransom rapid rapier raptor rarity rascal rash rat ratchet ratio rattler raven ravine
ray razor reaction reactor reader reality realm ream reaper receipt receiver receptor recess recipe
recital recliner recluse recorder red redhead redstart redwood reed reef referee reflex reformer
refuge refugee refusal regatta regent regime regiment region register registry relation relative
relic religion reminder remnant removal rental replica reporter reprieve reptile republic resident
resin resolver resource response retailer retainer retina retiree reunion reveler revenue reverie
reviewer revision revival revue rhapsody rhea rhino rhombus rhythm rib ribbon ribcage rickshaw rider
ridge rifle rift right rill rim rind ringlet ringtone rink risotto rite ritual river riverbed
rivulet roach road roadside roadway robber robe robin robot rocker rocket rod rodent rodeo rogue
role roller romance rooftop rook rookie room roommate rooster rose rosebud rosebush rosette roster
rotor rotunda routine rover rowan rowboat royal rubber ruby rucksack rudder rudiment ruff ruffian
rug ruler rumba rumor rump rune rung runner runt runway ruse rusk rut saber sable saboteur sac
sachet safari saga sage sailboat sailor saint sake salad salami salary sale salon saloon salsa salve
samba samosa sandal sandbag sandbank sandbar sandbox sandpit sandwich sapling sapphire sardine sari
sash satchel satire satsuma sauce saucepan saucer sauna sausage savage savanna savior sawmill saying
scab scabbard scaffold scallion scallop scalp scalpel scam scamp scandal scanner scarab scenario
scene scepter schedule scholar school schooner science scone scooter scope scorer scorpion scraper
screamer scribble scribe script scruple sculptor scythe sea seabird seagull seahorse seam seaport
seashell seashore seawall seaweed second secret sect section sector sedan seedling seedpod seer
seesaw segment selfie seller seminar senate senator sender senior sensor sentence sentinel sentry
sequel sequence sequin sequoia serenade serf sergeant serial sermon serpent servant server service
session settee setting settler seventh sewer sextant shack shackle shaft shallot sham shampoo
shamrock shank shanty shard shark shawl sheath sheet shepherd sherbet sheriff shin shingle shipmate
shipment shipyard shire shirt shoal shoebox shoelace shooter shopper shore short shortcut shot
shoulder showcase showroom shrew shrimp shrine shrub shutter shuttle sibling sickle sidekick
sideline sidewalk siege sierra siesta sieve signpost silk sill silo simile singer sinner sinus
siphon sir sire siren sister site sitter sixth skater skeleton skeptic skewer skier skiff skill
skillet skipper skit skull skunk sky skydiver skylark skylight skyline slab slat slate sled sledge
sleeper sleeve sleigh sleuth slider slipper sliver slob sloe slogan sloop sloth slowpoke slum smith
smock smoothie smuggler snail snapper snapshot sneaker snippet snob snorkel snout snowball snowdrop
snowplow society sock socket sod soda sofa softball soldier sole solo soloist solution sombrero son
sonata song songbird songbook sonnet soprano sorbet sorcerer sore sorority sorrow soul soup source
souvenir spa spade spaniel spanner sparrow spasm spatula speaker specimen speck specter speech
sphere sphinx spider spindle spine spinner spinster spire spirit spleen splint splinter spoke spool
spoonful spore spouse spree sprig sprinkle sprinter sprite spruce spud squabble squad squadron
squall squid squiggle squire squirrel stable stadium stag stair stairway stallion stampede stance
standard stanza stapler starling starter station statue statute stave steak steamer steed steel
steeple stench stencil stereo stern steward sticker stile stiletto stilt stinger stingray stint
stirrup stoat stockade stocking stone stool stopover stopper stork story stove stowaway strait
stranger strategy straw streamer street strength striker stripe stroller struggle stud student
studio sty subject subtitle suburb subway success suffix sugar suitcase suite suitor sultan sultana
summary summer summit sunbeam sundae sundial sunrise sunroof sunset sunspot supper supplier surfer
surgeon surname surplus surprise survivor swan swath sweater sweet swift swimmer swimsuit sword
sycamore syllable symbol symphony symptom synonym syringe syrup system tabby table tableau tablet
tabloid taboo taco tactic tadpole tagline tailgate tale talent talisman talker talon tandem tangent
tango tank tankard tanker tantrum tapestry tapir tariff tarn tarp tart tartan tassel tavern taxi
taxpayer tea teacake teacher teacup teal teammate teapot teardrop teashop teaspoon teen teenager
telegram teller tempest template temple tempo tenant tendency tendon tendril tenement tenet tenor
tension tent tentacle tenth tepee term terminal termite tern terrace terrain terrapin terrier terror
textbook textile texture theater theft theme theorem theory therapy thicket thigh thimble thing
thinker third thirst thistle thorn thought thousand threat three throat throne throttle thrush thug
tiara ticket tidbit tide tier tiff tiger tigress tiller timber timeout timer tin tinge tinsmith
tirade tissue titan title toad toaster toboggan toddler toe toenail toffee toga toilet token
tollgate tomb tomcat tome ton tongue tonic tonsil tool toolbox toolkit topaz topcoat topic topping
torch torrent torso tortilla tortoise totem toucan tourist towel town township toxin tracker tract
tractor trader tragedy trailer trainee trainer trait traitor tram tramp trance transfer trapdoor
trapeze trapper trauma traveler trawler tray treasure treatise treaty tree treetop trellis tremor
trench tress trestle trial triangle tribe tribunal tribute tricycle trident trifle trilogy trinket
trio triplet tripod troll trolley trombone trooper trophy tropic trough troupe trowel truant truce
truck trucker truffle trunk truss truth tsunami tub tuba tube tuber tuft tugboat tulip tumbler tuna
tuner tunic turban turbine tureen turkey turnip turnover turnpike turret turtle tusk tusker tussle
tutorial tutu tuxedo twig twin twinge twister two twosome tycoon tyke typeface typhoon typist typo
tyrant udder ukulele ulcer ulna umbrella uncle underdog undertow unicorn unicycle uniform union unit
universe upheaval upland uprising uproar upshot upstart upturn urchin urea urn usage user utensil
utility utopia uvula vacancy vacation vaccine vagabond vagrant vale valet valley valve vampire van
vandal vane vanguard vanilla vanity vapor variable variant variety vase vassal vat vector vegan
vehicle vein vendetta vendor veneer venom venue veranda verb verdict verse version vessel vest
vestige vestment veteran viaduct vial vicar vice victim victor victory video viewer vigil villa
village villager villain vine vinegar vineyard vintage viola violet violin viper virtue virtuoso
virus visa vise vision visitor visor vista vitamin vixen vocalist vocation vole volley volt voltage
volume voter voucher vowel voyager vulture wafer wagon wagtail waif waist waiter waitress waiver
walker walkout walkway wallaby wallet walnut walrus wand wanderer war warbler warden wardrobe ware
warhead warlock warlord warning warranty warren warrior warship wart warthog washer washtub wasp
watchdog waterbed waterway watt way weakling weakness weapon weasel weaver web webcam website
wedding week weekday weekend weevil weight weir weirdo welder well welt wetland whale wheat whelk
whiff whim whippet whisker white whorl wick wicket widget widow widower width wig wigwam wildcat
willow wimp windbag windmill window windpipe windsock wine wingspan winner winter wiper wiretap
wishbone wisp wisteria wit witch wizard woe wok womb wombat wood woodcut woodland woodpile woodshed
woodwind woof wool workbook workday worker workload workout workroom workshop world worm wrangler
wrapper wreath wren wrestler wretch wrist writer xylem yacht yak yam yard yardage yardarm yarn yawl
year yearbook yearling yearning yeast yellow yeti yew yodeler yogi yogurt yolk youth yoyo yucca
yuppie yurt zealot zebra zenith zephyr zeppelin zinnia zipper zither zodiac zombie zoo
