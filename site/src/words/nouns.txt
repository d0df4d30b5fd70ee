abbey abbot ability absence abyss acacia academy accident ace acid acorn acre acrobat acronym action
activity actor actress adage adapter adder addict addition admiral adult adverb advert aerial affair
agency agenda agent aide ailment airline airplane airport airship aisle albino album alcove alder
ale alibi alien alkali alley alliance alloy almanac almond alpaca alphabet altar altitude alto
amateur ameba amoeba amulet anaconda anagram analogy ancestor anchovy anecdote angel angler animal
ankle anklet ant anteater antelope antenna anthem anthill antidote antique antler anvil ape aphid
apology apostle appetite apple apricot apron aquarium aqueduct arbor arcade archer archway area
arena argument aria armada armchair armful armpit army aroma arrival arrow arsenal art artery
article artist ash aspect aspen asset aster asterisk asteroid athlete atlas atom attic attitude
attorney audience auk aunt aura aurora author auto autumn avenue aviary aviator avocado awl awning
axiom axle azalea babe baboon baby backbone backdrop backpack backyard badge bagel bagpipe baker
bakery balcony ball ballad ballet balloon ballot ballroom balm balsa bamboo banana bandana bandanna
bandit banjo banker banner banquet barb barbecue barber bard barn barnacle baron barrel barrier
barrow basement basin basket bassoon bath bathrobe bathroom bathtub baton battery bauble bay bayou
bazaar beach beacon bead beagle beak beaker bean beard beast beauty beaver bed bedroom bee beech
beehive beer beet beetle beggar beginner begonia being belfry belief bell belly beluga bench beret
berry beverage bib bicycle bikini bin birch bird birth birthday biscuit bishop bistro bit blade
blanket blazer blemish blender blessing blimp blip blizzard blob bloc blouse bluebell bluebird boa
boar boat bobbin bobcat body boiler bolero bonanza bone bonfire bongo bonnet bonus bookcase booklet
bookmark bookworm boon booth bottom bough boulder boundary bounty bouquet bout boutique boxer boy
bracelet bracket brain bramble brat bravo bread breaker breast breath breeze brewery brick bride
brigade bronco brooch brook broom broth brother brow brownie brunch brute bucket buddy buffet buggy
bugle builder building bulb bull bulldog bullet bulletin bullfrog bumper bun bungalow bunker bunny
bureau burger burglar burr burrito burro bus bush bushel business butcher butler buyer buzzard
buzzer byte byway cab cabana cabbage cabin cabinet cable caboose cache cad cadet cafe cairn caldron
calendar caller calorie camel camellia cameo camera camper campfire campus canal canary candle candy
cane cannon canoe canopy cantata canteen canvas canyon cape capital capsule captain caption captive
capybara car caramel carat caravan card cardigan cardinal career caribou carnival carousel carpet
carriage carrier carrot carton cartoon case cashew cashier casino cask casket castle cat catalog
catapult category cauldron cavern cavity cedar ceiling cell cellar cello cent centaur century cereal
ceremony chalet chalice chamber champ champion chap chapati chapel chapter charade chariot charity
charter chasm cheek cheese cheetah chef chemical chemist cherry cherub chest chestnut chick chicken
chief chimney chimp chin chink chipmunk chive choice choir chord chore chorus chum chunk church
chute cicada cider cigar cinder cinema cipher circuit circus cistern citadel citizen city clam clan
clarinet classic clause clef cleft clerk client cliff climate climber clinic clod closet cloth clove
clover clue coal cob cobbler cobra cobweb cockatoo cockle cockpit coconut cocoon coffee coffin cog
cola collar college collie colon colonel colony colt column coma combo comedy comet comic comma
company compass complex computer con concept concert concerto condo condor cone conflict content
context contract convoy cookie coop coot coral cord core corgi corolla corona corridor corset
costume cot cottage couch cougar council country county coupon courier course cousin cove coven cow
coward cowbell cowboy cowl coyote crab cracker crag crate crater crayon creator creature creed creek
crepe crescent crevice crew crib cricket crime crisp critic crock crocus crone crook crossing
crowbar crumb crumpet crusade crust crutch crypt crystal cub cubicle cuckoo cucumber culprit cult
culture cupboard cupcake cupola cur curator curd curfew curio currant current curry curtain custom
customer cutlass cutlet cyclist cyclone cygnet cylinder cymbal cynic cypress cyst dad daffodil
dagger dahlia dairy daisy dale dame damsel dancer dandy danger daughter day daydream deacon deadline
dealer dean dear death debt debut decade decimal decision decoy deed defect defense degree deity
delegate deli dell delta deluge demo demon den dentist depot depth deputy designer desk dessert
destiny detour device devil dewdrop diagram dialect dialog diamond diaper diary digit dilemma dime
dimple diner dinghy dinner dinosaur diorama diploma director dirge disaster disc disciple disco
discount disease disguise disk distance district ditty diva divan diver doctor document dodo doe dog
doll dollar dollop dolphin dolt domain dome donkey donor donut door doorbell doorknob doormat
doorstep doorway dorm doughnut dove dowel downpour dozen dragon drake dram drama drawer drawing
dreamer dresser driver driveway droplet drought drug druid drummer dryer duchess duckling duct dud
dude duet dugout duke dummy dumpling dunce dune dungeon duo duster dustpan duty duvet dwelling
dynamo dynasty eagle eaglet ear eardrum earl earlobe earmuff earplug earring earwig easel eater
eclair economy eddy edifice edition editor eel effigy effort egg eggcup eggplant eggshell ego egret
eighth elbow elder election electron elegy element elephant elevator elite elixir elk ellipse elm
embassy ember emblem embryo emerald emigrant emoji emotion emperor empire employee employer empress
emu enamel enclave encore ending enemy energy engine engineer enigma ensemble ensign entity entrance
entree entry envelope envoy enzyme eon epic episode epitaph equation equator equinox era errand
error espresso essay essence estate estimate estuary ethic eulogy euro eve evening event evil ewe
ewer exam example excerpt exchange exercise expanse expense expert explorer extent extra eyeball
eyebrow eyelash eyelet eyelid fable fabric facade facet fact factory fad failure fair fairy faith
fajita falcon family famine fandango fanfare fang fantasy farce farmer farmyard fate father faucet
faun feat feather fedora fee feeling fellow felon female fender fennel fern ferret festival fete
fever fiasco fiber fiction fiddler fiend fiesta fife fifth fig fighter figurine filament fillet
filly fin final finale finch finger fir firefly fireside firework fissure fist fixture fjord flagon
flagpole flamingo flannel flask flat flaw flea fleck fleece fleet flier flight flint flipper floe
florist flotilla flounder flour flue fluid fluke flume flurry flute flyer foal fob foe foghorn
folder folio folk folly font food football foothill footnote footpath footstep fop foray forearm
forecast forehead forest formula fort fortress fortune forum fossil founder fountain fox foxglove
foyer fraction fragment fraud freak freckle freesia freeway freezer fresco friar fridge friend
frigate fright frill fringe fritter frock frog frond front frontier fruit fuchsia function funeral
fur furnace furrow fury future gable gadget gaffe gait gala galaxy gale galleon gallery galley
gallon gambit gander gang gangway gap garage gardener gardenia gargoyle garland garment garnet
garret garter gas gasket gate gateway gavel gazebo gazelle gazette gecko geek gem gemstone gender
gene general genie genius genre gent gerbil germ geyser gherkin ghost ghoul giant gibbon gig gill
gimmick giraffe girder girdle girl girth gizmo glacier glade gland glass glen glider glitch glob
globe glory glossary glove glutton gnat gnome gnu goal goalie goat goblet goblin god goddess golfer
gondola gong goon gopher gorilla gosling gospel gourd gourmet governor gown graduate grain gram
grammar granary grandma grandpa grandson granny grape grass grater grave gravy green greeting
gremlin grid griddle griffin grocer grocery groove grotto grove growth grub grudge guardian guava
guest guild guitar gulf gull gully gum gumdrop gun guru gutter guy gym gymnast habit habitat
hacienda hag haiku hair haircut hairpin hall hallmark hallway halo ham hamlet hammock hamster
handbag handbook handful handrail hangar hanger hardship hare harmony harpist harpoon hart hat
hatchet haven haystack hazel hazelnut headache headlamp headland headline heart hearth heater heath
heaven hedgehog hedgerow heel heifer height heir heiress heist helm helmet helper hen herb hermit
heroine heron herring hexagon hiccup hickory hideout highland highway hiker hill hillock hillside
hilltop hilt hind hip hippo history hive hobby hobo holder holiday hollow holly holster home
homeland honey honeybee hood hoodie hoop horde horizon hormone horn hornet horror horse hospital
hostage hostel hostess hotel hour hovel hub hubcap hue hulk hull human hump hunk hunter husband husk
husky hut hutch hyacinth hybrid hydrant hyena hymn hyphen ibex ibis iceberg icebox icecap icicle
icon idea ideal identity idiom idiot idler idol idyll igloo iguana illness illusion image imp impala
impostor impulse incident incisor income increase industry infant inferno injury inkblot inkling
inkpot inkwell inlay inlet inmate inn inning input inquest inquiry insect inset insider insight
insole instance instant instep instinct insurer intake integer interest interior interval intro
intruder invader invalid inventor investor invoice ion iota iris irony island islander isle islet
isotope italic item ivory ivy jackal jackdaw jacket jackpot jaguar jailer jalapeno jalopy jamb
jamboree janitor jaunt javelin jaw jawbone jay jeep jelly jersey jester jetliner jetty jewel jeweler
jib jig jigsaw job jockey jogger joiner joint joist jojoba joker jonquil joule journal jowl joy
joyride joystick jubilee judgment judo jug juggler jukebox jumbo jumper jumpsuit junction jungle
junior juniper junkyard juror jury justice juvenile kangaroo kazoo kebab keel keeper keepsake keg
kennel kerchief kernel kestrel ketch kettle keyboard keyhole keynote keypad keystone keyword khaki
kickoff kidney killer kiln kilo kilogram kilowatt kilt kimono kind king kingdom kingpin kink kiosk
kipper kit kitchen kite kitten kitty kiwi knack knapsack knave knee kneecap knitter knob knocker
knockout knoll knuckle koala koi kudu lab laborer lad ladder lady ladybird ladybug lagoon lair lake
lamb lamp lamppost landing landlady landlord landmark lane language lantern lanyard lapel laptop
lapwing larch larder lark lasagna laser lass lasso lathe latitude lattice laundry laurel law lawn
lawsuit lawyer layout leader leaflet league learner ledge ledger leech leek leg legacy legend legion
legume lemming lemon lemur length lens lentil leopard leotard lesson letter lettuce levee lever liar
library libretto lichen lid lido lifeboat lifeline lifetime lighter lilac lily limb lime limerick
limo limpet linden linen liner linguist lining linnet lintel lion lioness lip lipstick liquid
listener liter liver lizard llama lobe lobster local location locker locket locust lodger loft
logbook logo lollipop loner lookout loon loophole lord lorry loser loss lot lotion lottery lotus
lout lover lowland lozenge lullaby luncheon lung lute luxury lynx lyre lyric macaroon macaw mace
machine mackerel macro maestro magazine maggot magician magnet magnolia magpie maid maiden mailbox
mainland major maker malady male mall mallard mallet malt mama mammal mammoth manager manatee
mandolin mane manger manhole manner manor mansion mantel mantle mantra manual maple maraca marathon
marble mare margin marigold marimba marina marine mariner marker marmot marquee marriage marrow
marsh marshal mart marten martini martyr mascot mason mast mastiff mat matchbox material matinee
matron mattress maw maxim mayfly mayor maypole maze meadow meal meaning meat mechanic medal medicine
medley meerkat meeting melody melon member memento memo memoir memorial memory mentor menu merchant
mercy merger mermaid mesa message metal metaphor meteor meter method metro microbe middle midge mile
miller million mimic mimosa minaret miner mineral minister mink minnow minor minstrel minute miracle
mirage miser misery misfit mishap missile mission mite mitt mitten mixer mixture moat mobile
moccasin mode modem module molar mole molecule molehill mollusk mom moment mongoose mongrel monk
monkey monocle monsoon monster month monument mood moon moonbeam moped moral morning morsel mortal
mortar mosaic mosque moss mote motel moth mother motif motion motive motor motorist motto mound
mountain mousse movement movie mower muffin muffler mulberry mule mummy mural muscle museum mushroom
musical musician musket muskrat mussel mustache mustang mutant mutiny mutt mystery myth nanny nape
napkin narrator narwhal nation native nature nave navel navy nebula neck necklace necktie neighbor
nephew nerd nerve nettle network neuron neutron newborn newcomer newt nib niche nickel nickname
niece night nightcap nightjar ninja ninth nitwit noble node nodule noise nomad nominee noodle nook
noose norm nostril notebook notepad notion noun nova novel novelist novelty novice nozzle nuance nub
nugget nuisance numeral nun nursery nut nuthatch nutmeg nutrient nutshell nylon nymph oaf oak oar
oat oatcake oath obelisk oblong oboe oboist observer obstacle ocarina occasion occupant ocean ocelot
octagon octave octet octopus oddity ode odor odyssey offense offering office officer official
offshoot ogre oilcan oilskin ointment okapi okra olive omega omelet omen omission omnibus omnivore
one onion onlooker onset opal opener opening opera operator operetta opinion opossum opponent
opposite optician optimist option oracle orange orator oratorio orb orca orchard orchid ordeal ore
organ organism organist origin original oriole ornament orphan osprey ostrich otter ottoman ounce
outbreak outburst outcast outcome outcrop outcry outfit outhouse outing outlet outlook outpost
output outrage outsider oval ovation oven overcoat overture owl owlet owner oxcart oxide oyster
packet pact paddock paddy padlock pageant pagoda pail pain painter painting pal palace palate
palette pallet palm pamphlet panacea pancake panda pane panel pang panorama pansy panther pantry
papa papaya paper parable parabola paradox parakeet parasol parcel parent parish parka parlor parody
parrot parsnip parson particle partner party passage passion passport password pastel pastime pastor
pastry pasture patent path pathway patient patio patriot patron pattern patty pauper pavement
pavilion payment pea peach peacock peanut pear pearl peasant pebble pecan peddler pedestal pelican
pellet penalty pencil pendant pendulum penguin pennant penny pension pentagon peony perfume pergola
peril period person persona peso pest pestle petal petition petrel petunia pew phantom pharaoh
pheasant phoenix photo pianist piano piazza piccolo picket pickup picnic pie pier pig pigeon piglet
pigment pigsty pigtail pike pilgrim pill pillar pillow pimento pimple pinata pinecone pinnacle pint
pinto pinwheel pioneer pip pipeline piper piranha pirate pistol piston pita pitcher pitfall pixel
pixie pizza placard placebo plaid plain planet plank planter plaque plastic plateau platform platter
platypus player playmate plaza plea pleasure plight plinth plover ploy plum plumber plume plural pod
podium poem poet poker pole policy polka polyp pompom poncho pond pontoon pony pooch poodle pope
poplar poppy porch porpoise port portal porter porthole portico portion portrait position posse
possum postcard poster posture posy potion potter pouch practice prairie pram prank prawn prayer
preface prefix prelude premium presence pressure pretzel pride priest primate primrose prince
princess printer prism prison prisoner pro problem prodigy product profile program prom prong
pronoun proof property prophet proposal prospect protein proton proverb province prow proxy pub puck
pudding puddle pueblo puffin pug pulley pulpit puma pumpkin pun punk pup pupil puppet puppy purchase
purpose purse pursuit pylon pyramid pyre python quad quadrant quagmire quail quality qualm quandary
quantity quark quart quarter quartet quasar quay queen question quiche quill quince quintet quirk
quitter quokka quorum quota quotient rabbi rabbit raccoon racer racket radar radiator radio radish
raffle raft rafter rag raider railing railroad railway rainbow raincoat raindrop raisin rambler
rampart ranch rancher ranger ransom rapid rapier raptor rarity rascal rash rat ratchet ratio raven
ravine ray razor reaction reactor reader reality realm ream receipt receiver recess recipe recital
recluse recorder red redwood reed reef referee reflex refuge refugee refusal regatta regent regime
regiment region register relation relative relic religion reminder remnant removal rental replica
reporter reptile republic resident resin resource response retina reunion revenue reverie revival
revue rhapsody rhea rhino rhombus rhythm rib ribbon ribcage rickshaw rider ridge rifle rift right
rill rim rind ringlet rink risotto rite ritual river rivulet roach road roadside robber robe robin
robot rocker rocket rod rodent rodeo rogue role roller romance rooftop rook rookie room rooster rose
rosebud rosette roster rotor rotunda routine rover rowan rowboat royal rubber ruby rucksack rudder
ruff ruffian rug ruler rumba rumor rump rune rung runner runt runway ruse rusk rut saber sable sac
sachet safari saga sage sailboat sailor saint sake salad salami salary sale salon saloon salsa salve
samba samosa sandal sandbag sandbank sandbox sandwich sapling sapphire sardine sari sash satchel
satire satsuma sauce saucepan saucer sauna sausage savage savanna savior sawmill saying scab
scabbard scaffold scallop scalp scalpel scam scamp scandal scanner scarab scenario scene scepter
schedule scholar school schooner science scone scooter scope scorpion scraper scribble scribe script
scruple sculptor scythe sea seabird seagull seahorse seam seaport seashell seashore seaweed second
secret sect section sector sedan seedling seer seesaw segment seller seminar senate senator senior
sensor sentence sentinel sentry sequel sequence sequin sequoia serenade serf sergeant serial sermon
serpent servant server service session settee setting settler seventh sewer sextant shack shackle
shaft shallot sham shampoo shamrock shank shanty shard shark shawl sheath sheet shepherd sherbet
sheriff shin shingle shipment shipyard shire shirt shoal shoelace shopper shore short shortcut shot
shoulder shrew shrimp shrine shrub shutter shuttle sibling sickle sidekick sidewalk siege sierra
siesta sieve silk sill silo simile singer sinner sinus siphon sir sire siren sister site sitter
sixth skater skeleton skeptic skewer skier skiff skill skillet skipper skit skull skunk sky skylark
skylight skyline slab slat slate sled sledge sleeper sleeve sleigh sleuth slipper sliver slob sloe
slogan sloop sloth slum smith smock snail sneaker snippet snob snorkel snout snowball snowdrop
society sock socket sod soda sofa soldier sole solo soloist solution sombrero son sonata song
songbird sonnet soprano sorbet sorcerer sore sorrow soul soup source souvenir spa spade spaniel
spanner sparrow spasm spatula speaker specimen speck specter speech sphere sphinx spider spindle
spine spinner spire spirit spleen splint splinter spoke spool spoonful spore spouse spree sprig
sprinkle sprite spruce spud squabble squad squadron squall squid squiggle squire squirrel stable
stadium stag stair stairway stallion stampede stance standard stanza stapler starling starter
station statue stave steak steamer steed steel steeple stench stencil stereo stern steward sticker
stile stiletto stilt stingray stint stirrup stoat stocking stone stool stopper stork story stove
stowaway strait stranger strategy straw streamer street strength stripe struggle stud student studio
sty subject suburb subway success suffix sugar suitcase suite suitor sultan sultana summary summer
summit sunbeam sundae sundial sunrise sunset supper surfer surgeon surname surplus surprise survivor
swan swath sweater sweet swift swimmer swimsuit sword sycamore syllable symbol symphony symptom
synonym syringe syrup system tabby table tableau tablet tabloid taboo taco tactic tadpole tale
talent talisman talker talon tandem tangent tango tank tankard tanker tantrum tapestry tapir tariff
tarn tarp tart tartan tassel tavern taxi tea teacher teacup teal teammate teapot teardrop teaspoon
teen teenager telegram teller tempest template temple tempo tenant tendency tendon tendril tenet
tenor tension tent tentacle tenth tepee term terminal termite tern terrace terrain terrapin terrier
terror textbook textile texture theater theft theme theorem theory therapy thicket thigh thimble
thing thinker third thirst thistle thorn thought thousand threat three throat throne throttle thrush
thug tiara ticket tidbit tide tier tiff tiger tigress tiller timber timer tin tinge tirade tissue
titan title toad toaster toboggan toddler toe toenail toffee toga toilet token tomb tomcat tome ton
tongue tonic tonsil tool toolbox topaz topic topping torch torrent torso tortilla tortoise totem
toucan tourist towel town township toxin tract tractor trader tragedy trailer trainee trainer trait
traitor tram tramp trance transfer trapdoor trapeze trauma traveler trawler tray treasure treaty
tree treetop trellis tremor trench tress trestle trial triangle tribe tribute tricycle trident
trifle trilogy trinket trio triplet tripod troll trolley trombone trophy tropic trough troupe trowel
truant truce truck truffle trunk truss truth tsunami tub tuba tube tuber tuft tugboat tulip tumbler
tuna tuner tunic turban turbine tureen turkey turnip turret turtle tusk tusker tussle tutorial tutu
tuxedo twig twin twinge twister two tycoon tyke typhoon typist typo tyrant udder ukulele ulcer ulna
umbrella uncle underdog undertow unicorn unicycle uniform union unit universe upheaval upland
uprising uproar upshot upstart upturn urchin urea urn usage user utensil utility utopia uvula
vacancy vacation vaccine vagabond vale valet valley valve vampire van vandal vane vanguard vanilla
vanity vapor variable variant variety vase vassal vat vector vegan vehicle vein vendetta vendor
veneer venom venue veranda verb verdict verse version vessel vest vestige veteran viaduct vial vicar
vice victim victor victory video viewer vigil villa village villager villain vine vinegar vineyard
vintage viola violet violin viper virtue virtuoso virus visa vise vision visitor visor vista vitamin
vixen vocalist vocation vole volley volt voltage volume voter voucher vowel voyager vulture wafer
wagon wagtail waif waist waiter waitress walker walkway wallaby wallet walnut walrus wand wanderer
war warbler warden wardrobe ware warlock warning warranty warren warrior warship wart warthog washer
wasp waterway watt way weakness weapon weasel weaver web website wedding week weekday weekend weevil
weight weir weirdo welder well welt wetland whale wheat whelk whiff whim whippet whisker white whorl
wick wicket widget widow width wig wigwam wildcat willow wimp windmill window windpipe wine wingspan
winner winter wiper wishbone wisp wisteria wit witch wizard woe wok womb wombat wood woodcut
woodland woodwind woof wool workbook workday worker workout workshop world worm wrapper wreath wren
wrestler wretch wrist writer xylem yacht yak yam yard yardarm yarn yawl year yearbook yearling yeast
yellow yeti yew yodeler yogi yogurt yolk youth yoyo yucca yurt zealot zebra zenith zephyr zeppelin
zinnia zipper zither zodiac zombie zoo
