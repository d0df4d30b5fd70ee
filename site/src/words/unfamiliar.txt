aah aba abase abash abate abeam abet abets abhor abler ablest ably abs abut abuts abuzz aced acidy
acing acme acmes acne acres acts adieu adios adman admin ado ads aegis aeon aeons aerie affix afire
afore afoul aga agape agate agave aged aging aglet agora ague aha ahem aider aioli aired aitch aka
alack alb algal aline allay allyl alms aloes alp alps alt alum amide amigo amine amino amity amok
amour amp amply amps analyse anent angrier angst ani anime anion annal anode anon ante anti antic
antics antsy aorta apace aped apian apish apnea aport app apps apse apter aptly arb are arisen ark
arks armed armour arose arras arson artsy arty ascot ashes ashy asked asp aspic asps ass assay ate
atilt atoll atria auger aught augur aunty aural avast aver avian avidly avow avows awed awes awn
awoke awoken axial axion axon axons aye ayes baa baas bade bah bairn baize balder balky bally bam
bandy bane banns bap barer barest barmy basal baser bate bated batik batty bawdy bays beady beaky
beaten beau beaut bebop became beck beefy been beery befell befit befog began beget begun beheld
belay belie belies belle bendy bent beryl beset besom bests betel bevel bevy bey bezel bible biddy
bide bides bidet bier bigger biggest bight bigot bijou biker bikers bile bilge bilk billy binge bio
biome bios biped bitsy bitten bitty biz blab blabs blacker blacks blah bleaker blear bled blest blew
blindly bling blitz bloke blown blowy blued bluer blues bluest blurb boas bod bode boded bodes bods
bogey boggy bogie bola bolder boldest boldly bole boll bolus boned boner bonk bonny boor booty booze
boozy bop bops borax borer boric born borne boron bosh bosom boson bosun bot bots bought boule bowel
bower boxy bozo bra bract brad brae bras braver bravest braze bream bred breve briar brie briefly
brier brig brighter brightly brill brisker briskly bro broader broadly broke bros brought browns brr
bruin brung bub budgie built bulgy bum bums bung bunt bur burg burl burnt burs bursa busby bused
busier busiest busing busk busks butt butte butts buxom bylaw cabal cabby cacti caddy cadge cadre
cagey calmer calmest calve calves calyx cam came campy cams caned canna canon canst cant canto capo
caput carb caret cargoes carny carob carom carps carte caste catty caught caulk cavil cay cays ceded
cel centre centres chad chai chard chary cheaper cheapest cheaply cheque chert chi chiefly chine
chino chit chock choky chose chosen chow chump churl ciao cilia cinch circa clack clad clade clays
cleaner cleanest cleanly clearer clearest cleat cleverly clew clime clomp clop closer closest clout
cloy clued clung clunk coals coati cocky coda codas coder codex cods coed coif coir coke col colder
coldest coldly colds colic colour colours comer comfy commonly conch coned conga conic cooler
coolest coolly cools cop cops copse cor corer corky corm corns corps cos coset cosh cosy cote coup
coupe coups cox coyly cozier coziest crape craps crass craze crazier cred credo creel creme crept
cress crick crier crimp crises crisper croft crony croup crud cruder cruelly cruet crux cubby cubit
cupid curer curia curtly cushy cusp cusps cuss cuter cutest cutie cyber czar czars dace dacha dada
daddy dado daffy dais dal damn damper dang dap darker darkest darkly darks dater datum davit dealt
dearer dearest dears deb debar decaf decal decry deeper deepest def defence deftly deify deism deist
deke demi demur denser derby derv deuce dhal dhoti dhow dialogue dib dibs dicey did dill dimer
dimmer dinar ding dingoes dings dinky dins dint diode dippy directly direr dirk dirtier dis dishy
ditsy ditzy dived divot divvy doc docs dodgy doer doers does doge doggy doily doing dojo dolly dolor
dominoes done dons dope dopes dopey dork dorky dorms dory doss doth doughy downs dowry dowse doyen
dozed dozer dozy drank drat draught drawl drawn dray dreamt dreg dregs drew drier driest driftnet
driven dross drove drunk drupe dryad dryly dubs ducal ducat duchy ducky dues duffs dug duller
dullest dully dumpy dun dung duns duper dusks dwarves dweeb dwelt dyad dyer dyers dyne eared earlier
earliest earths eases easier easiest easts eaten echoed echoes echoing eclat edema edger edict edify
educe eek eels eft egad eider eighths eking elan eland eld elide ell ells elven elver elves emcee
emend emery emir emirs emo emote emptier ems enema enrol ens ensky enslave epee epees epochs epoxy
ere erg ergs erst espy ester eta ethyl etude evens evilly exec execs expo expos eyed eying eyrie fab
faddy faery fain fainter fairer fairest faker fakir fallen famed fames fancier farad farthest faster
fastest fated fats fatter fattest faux favour fay fazed fed feet feh feint fell fella fem femur fen
fens fess fest fetal feted fetid fetus fewer fewest fey fez fibre fibres fiche ficus fie fief
fiercely fiercer filch filer filet finer finest finis fink finny firmer firmest firs firth fitly
fitter fittest fiver fives fixer flab flack flak flan flans flatly flattest flavour fleas fled flew
flies flown flub flued fluky flung flunk foci fogey fogy folic fonder fondest fondness fondu foots
fora forbade fore foresaw forgave forgiven forgo forgot formally formerly forsaken forsook forswear
forte fought fount fours foxed frack franc freer freest freon fresher freshest freshly fried frier
fritz frizz fro frolics froze frump fryer fugue fuller fullest funnier funniest furor furze fusty
futon fuze fuzzed gabby gad gaff gaga gal gals gamely gamer gamey gamin gamy gaol gar gassed gassy
gat gator gauzy gave gay gays gee geeky gees geese geld gelid gen genii gentler gentlest genus geode
getup ghee gibe gibes gilt gimme gin ginny gins girly git given giver glace glam glitz glop gluey
glug glumly gluon glut glyph gnarl goals gob gobs goby godly goer goers goes going golds gone goner
gonk gonna goods goody goof goofs gooky goop goopy gosh got goth gotta gotten gouda gout grad grail
grander grandest grandly gravely graver grayer grays greater greatest grebe greener greenest grep
grew grey greys grids grift grimly groat grog groin grot grout grown grump guano guff gulch gunk
gunky gunny guppy gushy gussy guv gyre gyro gyros gyrus had hadst haft hafts hah hajj hake halal
hallo halos halves hammy hank hanky hap haply happier happiest harbour harder hardest harem harpy
harry harsher harshly has hasp hater hath haute have having haw hays hazed heard heats heavier
heaviest heck heh held hell hemps henry hep heroes hers hertz hewer hewn hex hexed hexes hick hid
hider hie hies higher highest highs hijack hinny hippy hired hirer hived hiya hmm hoagy hoarsely
hoary hob hobs hock hocus hod hokey hokum holey holier hols homed homer homey hon honed honour hooch
hooey hooky hooves hoped hora horsy hosta hotly hotter hottest hove howdy hoy hubby hued huffy huger
huh hulks humanly humour humph humus hung hungrier hunky hurly hydro hymen hyper hypo iamb ibid
icefall icier iciest ick ictus ide ideas ides idled idles ids ifs ikon ileum ilks ills imago imam
imams impotent inapt indices indie infix info infra ingot inked ins inter inure ionic irked ivied
ivies jabot jag jags jammy japan jape japes jato jawed jazzed jean jeez jello jenny jibe jibes jimmy
jingo jink jinks jinn jiver jock jocks joey joeys jokingly josh jowly julep junco junks junky junta
jus kabob kales kanji karat karst kart karts kat kay kea keas keener keenest kefir kelps kempt ken
keno kens kepi kept kerb kerbed kerbs kern keyed khan kiddo kiddy kinder kindest kine kins kip kips
kited kith kneed knell knelt knew knives known knurl koan koans kohl kola kook krona krone kudzu
labour lac lacey lacks lade laded lager lah laid lain laird laity lam lama lamas lamed lamely lamer
lams lapis lards lardy larger largest largo lase lat latke lats lauds lav lave laver laxly layup
lazier laziest lea leafs leaner leant leapt learnt leary leas led ledgy leery lees lefts lefty
legally leggy lei leis lemma lent lento leper letup lev lewd lexis libel lice licence licit lied
lief liege lien liens lieu lifer lightest lima limes limn limply limy lined ling lino lint lipid
lippy lira liras lire lit lite litre litres lives loams loamy loath loaves lobbed lobed locally loch
lochs loci loco locus lode lodes loess loge login logon loin loins lolly longer longest loo loony
loopy loos looser lords lores loris lossy louder loudest loupe lovingly lowed lowest lows lox luau
lube luckier lucks lucre ludo luff luge lulu lumen lupin lupus lurex lust lusty lux lying lymph mac
mach macs madder made mafia mage mages magi mains mam mamba mamma maned manga mange mangoes manse
manta marge marl marls mas mater matey maths matt matzo maven max maxi maxis mazes meads mealy
meaner meanest meanly meant meany mecca medic meekly meg mega meh melee meme memes men mentally
merle merrier meson met meta mete meted metes metre metres mewl mezzo mho mic mice micro mics mid
midi mien miff mike mikes mil milch milder mildest miler milks mils mimed mimics minim minis minx
mired mislaid misled missy mistaken mistook miter mitre mixed mixup mod modal mods moggy mogul mojo
moll molly momma mommy monad monarchs mondo mono monthly moony moots mopey mor morally moray morel
mores morn mosey mosh motet moue mould moult mover mown mucks mucus muff mufti mum mumbo mums muon
murex mused muser musks muss musts muted mutually muzzy myna mynah naan nabob nacre nada nah naiad
nan nana nans nappy narc narrowly nary natal natch nattily naves navvy nays neap nearer nearest
neater neatest neath neatness neb nee neep negligee nervy nett newel newer newest newsy nexus nicer
nicest nicks nimbi nines ninny nit niter nitro nits nix nobler noblest noes nog noh nohow noir
noisier nonce noons nope nori nosed noses nosey nosh nous noway nth nubby nude nuke nukes nutsy oafs
oakum oared oases oast oaten obi obit och ochre octal odder oddest odium odour odours offal offed
offence oft ogee ogler ohm ohmic ohms oho oiler oils oink oinks okays older oldest oldie ole oleo
olio omelette oof ooh oohs oozy ope openwork opine opium ops orals orate orbed orc orcs org oriel
orris osier oud ousel outdid outdone outgo outgrew outgrown outran outre outro outs ouzel ouzo ova
ovary ovate overs oversaw ovine ovoid ovule ovum owing owt oxbow oxeye oxlip oxy pacer padre paean
pagan pager pah paid paler palest pall palls palsy paned panicked panics panto pap papal pappy par
para parer parlour pars pas passe pasts pate pater pates paver paws pax payee payer peaky peats
peaty pec pecs pee peen peeve pekoe penal pence penne pent peon peons peps per perm perms perp perry
peter petit phage phew phi phial pho pic pica pics pied piggy pilaf pilau piled piney pinker pinks
pinky pinny pinup pipit pique pish piste piton pix plainer plash plasm pleb plie plonk plough plumy
plunk pock podgy pods poesy poi pokey poky pol polis politely poly pom pomps pone pong poo poof pooh
poop poorer poorest poppa pores porks porky poser posit potatoes potty pouty pow pox practise prat
prep preps prettier pricy prig primo primp privy prof profs prole promo promptly properly prosy
prouder proven prude psalm pshaw psi psst psych publicly puce pud pudgy puke pulps pulpy punky pupa
pupae pupal pur purer purest purl purls purples pus puss putt putts pyjamas pyres pyx qua quant
queer quern quicker quickest quid quieter quietest quiff quin quint quire quirt quizzed quizzes quo
quoin quoit quoth rabidly rad radix radon rads raga rah raj rajah raker rale ramen ran rand randomly
rang rangy ranks rarer rarest rase rater ratty ravel raver rawer razz realise reals rearm rears
rebar rebid rebuilt rebus rec recce recon recto recut redder redid redly redoes redone redox redux
reeve ref refix refs regex rehab reify rekey relit rem remap remix remotely renal rep repaid repot
reps reran res resit ret retag retch retie retold retry revet revs rewed rewound rewrote rheum rho
ria rial riced ricer rices richer richest rick ridden riff riffs riled rime rimed rimy riper ripest
risen riser riven roan robed roc rode roes roger roil roils roman rondo roo ropes ropey ropy rota
rotas roue rougher rounder roux roves rowel rower rube ruble ruck ruder rudest ruing rummy rumour
rums runic runty rupee rutty ryes sabot sabre sadder saddest sadhu sadistic safeness safer safes
safest saggy sahib said sakes sal sally salts sands saner sang sank sans sarge sat satay sate sated
sates satyr saute saver savour savoy sawed sawer sayer scad scads scape scarp scarves scat scaup
sceptic schwa scion scow scram scree scrim scrip scrod scrum scud scull scums scurf seamy sebum sec
secretly secs securely sedately sedge sedgy sedum seen segue seine selves semi sen senile senna sent
sepal sept sera sere serge serif servo setae setup severely sewed sewn sex sexual sexy shah shaken
shako shalt sharper sharpest shawm sheaves sheik shied shier shies shill shim shirr shish shiv shoat
shod shoed shone shook shorn shorter shortest shown shrank shrunk shush shyer sib sibyl sic sicker
sided sightly sillier silliest silts silty sim simpler simplest sims sine singeing sired sis sisal
sited sixes sized sizer ska skeet skein skied skink skint skive skua slag slain slave slavery slaw
sleepily slept slew slews slid slimmer slims slower slowest slub slued slung slunk slyer smaller
smallest smarter smartest smartly smitten smogs smoother smote smugly smurf smut snafu snaky snark
snick snit snog snood snook snoot snot socially socko softer softest softy sol sold soled solemnly
solidly soma sonny sooner sooth soots sop soppy sops sorely sorer sot sots sou sough sought souk
soupy sourly souse sower sown sox soya soys spacy spake spam spank spat spate spats spay spec specs
sped spelt spent spied spiel spiff spilt spitz spiv splat spoken spoof spoor sprang sprat sprog
sprue sprung spume spun squab squib stagy stank stat stats stead steeper steepest stein stela stele
stent sternly stet stiffer stiffly stoa stole stolen stoma stomachs stoned stood storey stoup strep
strewn stria strictly strode stronger strop strove struck strung stuck stull stung stunk stupa
stupid stye styes styli sub subs suer suets suety suing sulfa sully sulphur sumac sump sung sunk
sunup sups surer surest surfy suss sutra swag swain swale swam swami swank swans sward swash sweeter
sweetest swept swifter swill swizz swore sworn swot swum swung sylph sync synch syncs synod synth
tabor tacet tad taiga taken taker talcs talky taller tallest talus tam tamely tamer tamest tams
tangs tansy tao tapas tare taro tarry tartly tastier tat tater tats tatty tau taught taupe taw
taxied taxis taxon teaks teary teat tec tech ted teddy teds teems teeth telex telly temp temps tench
tenon tens tents terra terry tersely tesla tet tetra thane theatre thee theses theta thew thews
thicker thickly thieves thine thinner thirdly tho thong thou threw thrown thru thrum thunk thy tic
tics tided tidier tighter tiki tikka til tilde tiler tilth timed tine tined tines ting tinier
tiniest tippy tired tis tithe tizzy toady toddy toed toes toff tog togs toile told tom tomatoes toms
toned toner tonne tony took topee toque tor torah tore tori torn tors tort torte torture torus tosh
tot toter tots tougher toughest towed tows toyed trad transmit trews trey triad trice trier trig
trike trine trod trodden trope troth trove trow troy trued truer truest tryst tsar tsars tsk tubal
tubed tufa tufty tulle tum tummy tumor tun tuns tup turfs turfy turps tush tusky tut tutee tuts
tutti tux tuxes twain twas twee tween twerp twit twits twixt tying tyre tyres tyro udo udon uglier
ugliest uke ulnar ulu umbel umm ump umps unapt unarm unban unbar unbent unbid unbox uncap undid
undoes undoing unfairly unfed unfix unkindly unman unmet unpeg unsay unset unspoilt unwed unwisely
unwound upheld upped ups urine uses usury ute uteri vac vagal vaguer vagus valour vamp vamps vaned
vape vapour vas vaunt veals veg veiny veld veldt venal vend vends verso vert vetch vetoed vetoes
vexed viand vibe vibes vid vigour vilely viler villi viner vino viol viols vireo vis visas visually
vita viva vivas vlog voila voile volta vomit voted vowed vox vroom vying wacko wader wadi waged
wahoo waked waker wale walla wally waned wanly wanna warmer warmest warms warty was washy waspy
waxed waxer weaker weakest weald weeny wees weest welly welsh wen went wept were wert wests wetly
wetter wettest wham whams wharves wheal whee whelm whelp whig whist whit whiter whitest whiz whizz
whop whoso whup whys wickedly wider widest wifey wifi wight wiki wikis wilder wildest wilds wile
wiles wilts wimpy wined winey wino wised wiser wisest wist withdrew withe withy wives wiz wizen woke
woken wold wolfs wolves women won wonk wont wooer woollen wooly woops wore wormy worn wort wot wove
woven wowed wrack writ writs written wrote wroth wrung wurst wuss wye xeric yacks yah yang yappy yar
yaw yawed yawny yaws yay yea yeahs yeas yech yens yenta yep yeses yin yob yoghurt yokel younger
yowls yuan yuk yules yup yuppy yuzu zag zebu zebus zed zeds zee zen zeros zests zeta zig zincs zine
zings zingy zit ziti zits zloty zoned zonk zooid
