abaci abacuses abaft abaya abbe abbes abed abodes achoo achy ackee actin acyl addax addle adit adits
adobo adze adzes aero agar agues ahi ahold airer alba albeit albs aleph alga alit alkyd alkyl alums
amah ambit amens amidst amir amongst amped amuck amyl anima ankh ankhs anole anted antes antis
anymore anyways aphis aping applet apses ardor areal areca argon argot aril arils arum arums ashed
asker astir atman auld auxin avers awing awns axels axils axman axmen ayah ayahs azide baaed baba
babel babka baddy baht bahts baler balti banes bao baps barf barfs barm barre basso bast bates batt
batts baud baulk bayed beano beaus beaux becks bedew bedim beefs begat begot bel bento berg bergs
berk berm berms besot betas betta betwixt beys bhaji bialy bicep bided biers biff biffs bilks bindi
bine biota bipod biryani biter blag blahs blase blat blats bleb bleep blini blogger bloop blub blubs
boba bobby bocce bock bodge boffo boho bolas boles bolls bolo bolos bombe bonce bongs bonks boors
bourn boyar bozos brads braes brant brava bries brigs brio brome bronc bruit brut bubo bucko bulks
bumf bumph bunco bund bundt bungs bunts burb burbs burgh burin burka burls burqa buts butyl buzzy
byres caber caff caffs cakey calk calks calla cami camos canid cants caped capon capos carbs carer
carpi cased cauls caver celeb cels cense cep ceps cert certs chads chaw chemo chez chia chile chirr
chits choux chows chub chubs chuff churr chyme ciabatta cig ciggy cigs cine cirri cis cist civet
civvy clary clave cleanup clews cline clonk clops cloys cloze coble coca cocci coco codec codon
coeds coho cohos coifs cokes cole coley cols colza combi comp comps coney conk conks cony cooee
copal copay copra cored corms cotes couscous covey cowed cowry coxed coxes coypu coz cozen crake
craw craws crema croc crocs crore cru cruft crump cuke cukes culm culms cuppa curie cutis cutup cwm
cwms cycad cyme daal daces dados dag damns damps danio dashi daws deary debs deco dee deeps defog
degas deice deked dekes delft demob desi detox dev devs dewar dhals dhole dhows dicer dicot dicta
diff diffs dike diked dikes dills dilly dink dinks dino dinos dints dirks diss ditz djinn doeth
doges doggo dogie dojos dolce dolma domed donee doozy doped dorks dos dosa dosas dosh dost doula
dower drabs drays drear dreck drey drily droid drub drubs duals duff duh dulse dunno duple durst
durum dyads dynes eave ebook ebooks eco ecru efts egged elute emmer endue enoki envoi epode ergot
erne etui evert eww exons expat exurb eyots fader fado faff faffs falafel fatwa fav fave faves feds
fells felts femme ferny fests fetor fezes fiat fiats fichu fid fiefs fifer filename filo finks fiord
flied flubs flump flyby foehn folky footy forex forwards fossa fosse fovea frat frats frosh fudgy
fugal fuggy fugu funk funks fusee fuzed fuzes gads gaffs galls gam gammy gamp gaols gappy garbs
gated gaur gauss gawp gawps gazer gelds gelt genet genoa gens geoid germy gesso geum ghats gibed gif
gigot gigue gilet gilts giros girt gismo gists glans glary glebe glees glia glial glom gloms gloop
glugs glume glute gluts gofer goji golem golly gonad gonzo gored gores goths gouts gouty grads gran
grandad grans griot grist grok groks guar guiro gulag gules gunge guyed gybe gybed gybes gyres hacky
haj hajji haka hakes haled hales halon halva hanks hared hashtag hasps haulm haves hawed haws hawse
hazes hefts hells helot helve heme henge herby herein hereof hereon hereto herewith hewed hic hied
hijab hilum hinky hissy hocks hods hogan hoick holm homie hoody hoofs hookup hoppy houri hulas hullo
humic hyla hyoid hypha hyrax iambs ichor ikons ilea ilia iliac ilium imbed inasmuch inboxes incus
indri ingle inker insofar intel inwards jades jaggy japed jemmy jess jete jibed jiff jinni jinns
jokey joss juju juke juked jukes kaiju kana kaons kasha kata katas kauri kava kayo kedge keens kepis
kerf kerfs kerns keto khans khat kinda kirk kirks kivas knap knaps knish knout kofta kolas kombu
kooks kopek koto kotos kraal kraft krait kris kugel kukri kulfi kurta kvass kyat lades lahar lakhs
lames lanai lased lases lassi lath laths lavas laved laves lavs laxer legit leks lexer liana lib
libs lidar liger lilts limed limns lineup linty lisle litho llano loach lobar lobo lobos locum loden
loges logins logout lookup lorn lory lough lovey luaus lubed lubes luffs luges lune lunk lusts luv
luxe lyse lyses lysis lytic mags magus mako makos malty mana manky marc markup markups maser matcha
maxed maxes mayst med meds meed melty mewls mezze miaow midis miens miffs miked milt minke mirin
miry moa moas mochi mockup moil moils moire mojos molls molto mooch moola morns mot mothy moues
moxie mucin mudra muffs mulct mung muons murre mynas naans nachos naff naif naifs naira nanas narcs
nard nares narks narky neaps nebs neem neeps ness nevus nitre nixed nixes nixie nock nocks nodal
noddy noel noels nonet noob noobs novae nudes nuked nulls nyala oaky oasts obis obits obol oca oculi
odeon ogees ogham ogive oik oleic olios olla ollas ombre onwards oohed ort otic outed outwards paca
pacey paisa pally palmy palps pampa paneer panini papaw parky parr pasha patsy pawl pawls peens pelf
pends peri perps pewee pewit phish phlox phyla picas picot pieta pika pikas piked pinna pinon pinot
piny pion pions pipet pitta plat plats playa plebe plebs plink plugin plugins pocks podcast podcasts
podia pogo poled polos pome pomes pongs popup popups porgy pouf poufs poult poxes prang prate prats
prau preheat preload prepaid prepay preset presets pretest prigs prion prise proa proas proem pseud
psoas puds puja pujas puked pukes pukka punny pupas puri puris pyxes qat quag qubit quins ragas ragu
raita raja rajas raki ramie rands rani ranis ratel rayed reapply reassign reb rebec rebuy recheck
redial redraw redrawn redrew redye refry reheat rehire reiki rejig relet remade remake repaint repo
repos repost reprint reread rereads reroute resale resat resell resend resends resew resize resized
resizes resow restock retake retest retook retrain retried retries retype revisit rewatch rewire
reword rework reworks rex rhomb rhumb rials rias ricin ricks riel riels rimes rioja rive riyal roans
rocs rood roods roos roper roti rotis roust rubes ruche rucks rudd rumen rushy sager saiga saker
samey sarky sass sawn sax saxes scats schmo scows scry scuds scut scute seder semis senor sepoy
septa serin sett setts setups sexes shad shads shahs shea sherd shew shewn shh shims shiva shivs
shoji shoyu shtum shul shuls sibs sigil signup sika sines situp skald skeg skegs skep skeps skirl
skort skuas slaty slaws slily slubs slue slues smarm smew smews smolt smush snarf snits snogs snuck
snugs soba soca socle someday sonde sorta souks sous spammer spams spays spivs spork sprit staph
startup steno stets stipe stoas stook subgroup sublet submenu subnet subplot subset subsets subtext
subtotal subtype sudsy sumps supra sura surah suras surd surds swage swags swarf swede swop swops
swots sysop tabla tach tael taels taj takin tamale tanka tapa tares taros tarsi taser teats techs
techy teff teg telco tempeh tempi thence therein thereof thereon thereto therm thiol thither thole
throe tikes tikis tinea tings tipi tipis titer titre toby toffs tong toolbar toon toons tope toper
topes topoi topos torc torcs toric torii torr torts towards trans treed treys tromp trug trugs tsked
tuff tums tunny tuple tups tuque twerk tyros tzars ukase ukes ulnae umbo umiak umped unary unfollow
unhip uni unis unjam unmute unsaved unsee unsent updo updos uric username utes uvea uveal vacs vacua
vampy vaped vaper vapes vee veep veeps vees velar velds velum vide vids vinca vitae vlogger vlogs
vocab voxel wack wadis wain wains warmup weal weals webinar weblog webpage weft wefts wens whence
whereby wherein whereof whereon whilst whiny whirr whither whomever whomp whops whump wilco wiled
wises woad wodge wolds wonks woosh wrier wryer xebec yawp yawps yeh yipes yobbo yobs yogic yolky
yond yuca yuks zags zappy zazen zees zetas zigs zines zonks
