abandon abduct abide abolish abort abound absorb abuse accent accept access acclaim accord account
accrue accuse ache achieve acquire act activate adapt add address adhere adjoin adjust admire admit
adopt adore adorn advance advise advocate affect affirm afflict afford age agitate agree aid ail aim
air alarm alert alienate alight align allege allocate allot allow allude ally alter amass amaze
amble ambush amend amount amplify amuse analyze anchor anger angle animate annex announce annoy
annul answer appeal appear appease append applaud apply appoint approach approve arc arch archive
argue arm arouse arrange array arrest arrive ascend ask aspire assault assemble assert assess assign
assist assume assure astound atone attach attack attain attempt attend attest attract auction audit
augment automate avenge average avert avoid await awaken award axe babble back badger baffle bag
bail bait bake balance bale balk ban band bandage bang banish bank banter bar bare bargain barge
bark barter base bash bask baste bat batch bathe batter battle bawl beam beautify beckon beep
befriend beg beguile behave belch believe bellow belong belt benefit berth betray bewilder bewitch
bicker bike bill billow blacken blame blanch blank blare blast blaze bleach bleat blend bless blind
blink blister bloat block blog bloom blossom blot bluff blunder blunt blur blurt blush board boast
bob bog boggle boil bolster bolt bomb bond boo book boom boost boot border bore borrow boss botch
bother bottle bounce bound bow bowl box boycott brace brag braid braise brake branch brand brandish
brave brawl bray breach breathe brew bribe bridge bridle brief brighten brim bristle broach broaden
broil brood brown browse bruise brush bubble buck buckle bud budge budget buff buffer bug bulge
bulldoze bully bump bunch bundle bungle bunk buoy burden burn burp burrow bury bust bustle butter
button buzz bypass cackle cage cajole cake call calm camp campaign can cancel canvass cap caper
capsize capture care caress carol carry cart carve cascade cash cater cause caution cave caw cease
cede cement censor center certify chafe chain chair chalk chance change channel chant char charge
charm chart chase chastise chat chatter cheapen cheat check cheep cheer cherish chew chide chill
chime chip chirp chisel choke chomp chop chortle chuck chuckle chug churn circle cite claim clamber
clamor clamp clang clank clap clarify clash clasp class classify clatter claw clean cleanse clear
cleave clench click climb clinch clink clip cloak clock clog clone close clot clothe cloud clown
club cluck clump cluster clutch clutter coach coarsen coast coat coax cobble coddle code coerce coil
coin collapse collect collide color comb combat combine comfort command commend comment commit
commute compare compel compete compile complain comply compose compound compress compute conceal
concede concern conclude concur condemn condense conduct confer confess confide confine confirm
conform confront confuse conjure connect conquer consent conserve consider consist console construe
consult consume contact contain contend contest continue contrast control convene converge converse
convert convey convict convince coo cook cool cope copy cork corner correct corrode corrupt cough
counsel count counter couple court cover covet cower crack crackle cradle craft cram cramp crane
crank crash crave crawl creak cream crease create credit crest cringe crinkle croak crochet croon
crop cross crouch crow crowd crown cruise crumble crumple crunch crush cry cube cuddle cue cuff cull
cup curb curdle cure curl curse curtail curtsy curve cushion cycle dab dabble dally dam damage
dampen dance dangle dare darken darn dart dash date daub daunt dawdle dawn daze dazzle deafen debate
debit debug decant decay deceive decide decipher deck declare decline decode decorate decrease
decree dedicate deduce deduct deem deepen deface default defeat defend defer define deflate deflect
deform defrost defuse defy degrade deign delay delete delight deliver delude delve demand demolish
demote denote dent deny depart depend depict deplete deplore deploy deport deposit deprive derail
derange derive descend describe desert deserve design desire despair despise destroy detach detail
detain detect deter detest detonate develop deviate devise devote devour diagnose dial dice dictate
die diet differ diffuse digest dilate dilute dim diminish dine dip direct disable disagree disarm
disband discard discern discover discuss disgrace disgust dish dislike dislodge dismay dismiss
dismount disobey disown dispatch dispel dispense disperse displace display dispose disprove dispute
disrupt dissent dissolve dissuade distill distort distract distrust disturb ditch dither dive
diverge divert divide divorce divulge dock dodge doff dole dominate don donate doodle doom dose dot
dote double doubt douse down download doze draft drag drain drape dread dream dredge drench dress
dribble drift drill drip drizzle drone drool droop drop drown drum dry dub duck duel dull dump dunk
dupe dust dwarf dwindle dye earn ease ebb eclipse edge edit educate effect eject eke elapse elate
elect elevate elicit elope elude email embark embed embitter embody embolden emboss embrace emerge
emigrate emit employ empower empty emulate enable enact enchant encircle enclose encode encrypt end
endanger endear endorse endow endure energize enforce engage engrave engross engulf enhance enjoy
enlarge enlist enliven enrage enrich enroll ensue ensure entail entangle enter enthrall enthuse
entice entitle entreat entrust entwine envelop envisage envision envy equal equate equip erase erect
erode err erupt escalate escape eschew escort espouse esteem estrange etch evade evaluate evict
evoke evolve exalt examine excavate exceed excel excite exclaim exclude excuse execute exempt exert
exhale exhaust exhibit exhort exile exist exit expand expect expel expire explain explode exploit
explore export expose express extend extol extract exude exult eye face factor fade fail faint fake
falter fan fancy fare farm fashion fast fasten fathom fatten fault favor fawn fax faze fear feast
feature feign fence fend ferment ferry fester fetch feud fib fiddle fidget field figure file fill
film filter finalize finance fine finish fire firm fish fit fix fizz fizzle flag flail flake flame
flank flap flare flash flatten flatter flaunt flavor flay flex flick flicker flinch flip flirt flit
float flock flog flood floor flop floss flourish flout flow flower fluff flush fluster flutter foam
focus fog foil foist fold follow fool forage force ford forfeit forge fork form format fortify
foster foul found fowl fracture frame fray free freshen fret frighten frisk frost froth frown fry
fudge fuel fulfill fumble fume fund funnel furl furnish further fuse fuss gab gag gain gallop gamble
game gape garble garden gargle garnish gash gasp gather gauge gawk gaze gear gel generate gesture
gift giggle gild gird gladden glance glare glaze gleam glean glide glimmer glimpse glint glisten
glitter gloat glorify gloss glow glower glue gnash gnaw goad gobble golf gorge gossip gouge govern
grab grace grade graft grant graph grapple grasp grate gratify graze grease greet grieve grill
grimace grin grip gripe grit groan groom grope ground group grovel growl grumble grunt guard guess
guide gulp gurgle gush gust gut guzzle hack haggle hail halt halve hammer hamper hand handle hanker
happen harass harbor harden hark harm harness harp harvest hash hassle hasten hatch hate haul haunt
hawk hazard head heal heap hearten heat heave heckle hedge heed help hem herald herd hesitate hike
hinder hinge hint hire hiss hitch hoard hoax hobble hoe hog hoist hole holler hone honk honor hook
hoot hop hope hose host hound house hover howl huddle huff hug hum humble humidify humor hunch
hunger hunt hurdle hurl hurry hurtle hush hustle hydrate hype ice identify idle idolize ignite
ignore imagine imbibe imbue imitate immerse impact impair impart impede impel imperil implant
implore imply import impose impound impress imprint imprison improve impute inch incite incline
include incur indent index indicate indict induce indulge infect infer infest inflame inflate
inflict inform infuse ingest inhabit inhale inherit inhibit initiate inject injure ink inquire
inscribe insert insist inspect inspire install instill insult insure intend interact intern intone
intrude intuit invade invent invert invest invite invoke involve irk iron irrigate irritate isolate
issue itch itemize jab jabber jack jail jam jangle jar jaywalk jeer jell jerk jest jet jiggle jilt
jingle jinx jive jog join joke jolt jostle jot journey joust judge juggle juice jumble jump justify
jut kayak key kick kid kidnap kill kindle kiss knead knight knit knock knot label labor lace lack
ladle lag lament lance land lap lapse lash last latch lather laud laugh launch launder lavish layer
laze leach leak lean leap learn lease leash lecture leer lengthen lessen level leverage levy liaise
liberate license lick lie lift lighten like liken limit limp line linger link lisp list listen
litigate litter live liven load loaf loan loathe lob lobby locate lock lodge log loiter loll long
look loom loop loosen loot lop lope lounge love lower lug lull lumber lump lunch lunge lurch lure
lurk madden magnify mail maim maintain man manage mangle map mar march mark market maroon marry
marvel mash mask mass massage master match mate matter mature maul maximize measure meddle mediate
meditate meld mellow melt memorize menace mend mention meow merge merit mesh mess mew migrate milk
mill mime mince mind mine mingle minimize mint mire mirror miss mist misuse mitigate mix moan mob
mobilize mock model modify modulate moisten mold molt monitor moo moor mop mope morph mortgage
motivate mount mourn mouth move mow muddle muffle mug mulch mull multiply mumble munch murmur muse
muster mutate mute mutter muzzle mystify nab nag nail name nap narrate narrow navigate near need
needle negate neglect neigh nest nestle net nibble nick nip nod nominate nose notch note notice
notify nourish nudge nullify numb number nurse nurture nuzzle obey object oblige obscure observe
obsess obstruct obtain occlude occupy occur offend offer ogle oil omit ooze open operate oppose
oppress opt optimize orbit ordain order organize orient oust outlast outlaw outline outlive outsmart
outweigh outwit overlap overload overlook overrule overturn overuse owe own oxidize pace pacify pack
package pad paddle page paint pair pale pamper pan pant parade paralyze parch pardon pare park parry
parse part pass paste pat patch patrol patter pause pave paw pawn peak peal peck pedal peddle peek
peel peep peer peg pelt pen pepper perceive perch perfect perform perish perk permit perplex persist
perspire persuade peruse pester pet petrify phase phone phrase pick pickle picture piece pierce pile
pilfer pilot pin pinch pine ping pipe pit pitch pity pivot place plague plait plan plane plant
plaster plate play plead please pleat pledge plod plop plot plow pluck plug plumb plummet plunder
plunge ply poach pocket point poise poison poke polish poll pollute ponder pool pop populate pore
portray pose possess post postpone pot pounce pound pour pout powder power praise prance prattle
pray preach precede preclude predict preen prefer prepare present preserve preside press presume
pretend prevail prevent preview prey price prick prime print prize probe proceed process proclaim
prod produce profess profit prohibit project prolong promise promote prompt prop propel propose
prosper protect protest prove provide provoke prowl prune pry publish pucker puff pull pulse pump
punch punish punt purge purify purport purr pursue push puzzle quack quaff quake qualify quantify
quarrel quarry quash quaver quell quench query quest queue quibble quicken quiet quilt quip quiver
quote race rack radiate rage raid rail rain raise rake rally ram ramble ramp range rank ransack rant
rap rasp rate ratify ration rattle ravage rave raze reach react realize reap reappear rear reason
reassure rebel reboot rebound rebuke rebut recall recap recede receive recharge recite reckon
reclaim recline recoil record recount recoup recover recreate recruit rectify recur recycle redden
redeem redirect redress reduce reek reel refer refill refine refit reflect reform refrain refresh
refuel refund refuse refute regain regale regard regress regret regulate rehearse reign rein reject
rejoice rejoin relapse relate relax relay release relent relieve relish relive reload relocate rely
remain remark remedy remember remind remit remodel remove rename render renew renounce renovate rent
reopen reorder repair repeal repeat repel repent replace replay reply report repose repress reproach
request require rescind rescue resemble resent reserve reshape reside resign resist resolve resonate
resort respect respond rest restart restore restrain restrict result resume retain retire retort
retrace retract retreat retrieve return reunite reuse rev revamp reveal revel revere reverse revert
review revise revive revoke revolt revolve reward rhyme riddle rig rile rinse riot rip ripen ripple
risk rival rivet roam roar roast rob rock roll romp roof roost root rope rot rotate round rouse rout
route rove row rub rue ruffle ruin rule rumble ruminate rummage rush rust rustle sabotage sack
sadden saddle sag sail salt salute salvage sample sand sap satisfy saturate saunter save savor saw
scald scale scamper scan scar scare scatter scavenge scent scheme scoff scold scoop scoot scorch
score scorn scour scout scowl scramble scrap scrape scratch scrawl scream screech screen screw
scroll scrounge scrub scrunch scuff scuffle sculpt scurry scuttle seal sear search season seat
seclude secure seed seem seep seethe seize select sense serve settle sever sew shade shadow shame
shape share sharpen shatter shave shear shell shelter shelve shield shift shimmer shine ship shirk
shiver shock shoo shop shorten shout shove shovel show shower shred shriek shrivel shroud shrug
shuck shudder shuffle shun shunt side sidle sift sigh sight sign signal signify silence simmer
simplify simulate sin singe sip size sizzle skate sketch skew ski skid skim skimp skin skip skirt
skulk slake slam slant slap slash slice slip slither slog slop slope slosh slot slouch slow slug
slumber slump slur slurp smack smash smear smell smelt smile smirk smoke smolder smooth smother
smudge smuggle snack snag snake snap snare snarl snatch sneak sneer sneeze sniff sniffle snip snipe
snoop snooze snore snort snow snub snuff snuggle soak soap soar sob soften soil sojourn solidify
solve soothe sort sound sour sow space span spar spare spark sparkle spawn spear specify spell spew
spice spike spill spiral splash splay splice splutter spoil sponge sponsor spook spoon sport spot
spout sprain sprawl spray sprint sprout spur spurn spurt sputter spy squander square squash squat
squawk squeak squeal squeeze squelch squint squirm squirt stab stack staff stage stagger stagnate
stain stake stalk stall stammer stamp staple star stare start startle starve stash state stay steady
steam steep steer stem step stew stiffen stifle stir stitch stock stoke stomp stoop stop store storm
stow straddle straggle strain strand strangle strap stray streak stream stress stretch strip strive
stroke stroll strum strut stub study stuff stumble stump stun stunt stutter style subdue submit
subside subtract subvert succeed succumb suck sue suffer suffice suggest suit sulk sum summon sun
sup supply support suppose suppress surf surface surge surpass surround survey survive suspect
suspend sustain swab swaddle swagger swallow swamp swap swarm swat sway sweat sweeten swell swerve
swig swindle swipe swirl swish switch swivel swoon swoop tab tack tackle tag tail tailor taint talk
tally tame tamp tamper tan tangle tap tape taper tar target tarnish task taste tattoo taunt tax team
tease tee teem teeter temper tempt tend tense terrify test testify tether text thank thatch thaw
thicken thin thrash thread thrill thrive throb throng thud thumb thump thunder thwart tick tickle
tidy tie tighten tile till tilt time tingle tinker tinkle tint tip tiptoe tire toast toddle toggle
toil tolerate toll tone toot top topple torment toss total tote totter touch toughen tour tousle
tout tow tower toy trace track trade trail train trample trap trash travel traverse trawl treat trek
tremble trend trick trickle trigger trill trim trip triumph troop trot trouble trounce trudge trump
trumpet truncate trundle trust try tuck tug tumble tune tunnel turn tutor twang tweak tweet twiddle
twine twinkle twirl twist twitch type umpire unbolt unbutton unclog uncoil uncork uncouple uncover
uncurl undress undulate unearth unfasten unfold unfurl unhinge unhook unify unite unlace unleash
unload unlock unmask unnerve unpack unpin unplug unravel unroll unscrew unseal unseat unsettle
untangle untie unveil unwrap unzip update upend upgrade uplift upload uproot urge use usher usurp
utilize utter vacate vacuum validate value vanish vaporize varnish vary vault veer veil venerate
vent venture verge verify vet vex vibrate vie view violate visit voice void vote vouch vow voyage
wad waddle wade waffle waft wag wage wager wail wait waive waken walk wall wallop wallow waltz
wander wane want warble ward warm warn warp warrant wash waste watch water wave waver wax weaken
wean weather wed wedge weed weigh welcome weld wend wet whack wheel wheeze whet whimper whine whinny
whip whir whirl whisk whisper whistle whiten whittle whoop widen wield wiggle will wilt wince winch
wing wink wipe wire wish wither witness wobble wonder woo word work worry worsen worship wound wow
wrangle wrap wreak wreck wrench wrest wrestle wriggle wrinkle writhe wrong yammer yank yap yawn
yearn yell yelp yield yip yodel yoke yowl zap zero zigzag zip zone zoom
