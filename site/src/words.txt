ABED ABET ABLE ABLY ABUT ACED ACES ACHE ACHY ACID ACME ACNE ACRE ACTS ADDS ADZE AEON AERO AFAR AFRO
AGAR AGED AGES AGOG AGUE AHEM AHOY AIDE AIDS AILS AIMS AIRS AIRY AJAR AKAS AKIN ALAS ALES ALGA ALLY
ALMS ALOE ALPS ALSO ALTO ALTS ALUM AMEN AMID AMMO AMOK AMPS ANEW ANKH ANON ANTE ANTI ANTS APED APER
APES APEX APPS APSE AQUA ARCH ARCS AREA ARIA ARID ARKS ARMS ARMY ARTS ARTY ARUM ASHY ASKS ASPS ATOM
ATOP AUKS AUNT AURA AUTO AVER AVID AVOW AWAY AWED AWES AWLS AWNS AWRY AXED AXES AXIL AXIS AXLE AXON
AYAH AYES

BAAS BABE BABY BACK BADE BAGS BAHT BAIL BAIT BAKE BALD BALE BALK BALL BALM BAND BANE BANG BANK BANS
BAPS BARB BARD BARE BARF BARK BARN BARS BASE BASH BASK BASS BAST BATE BATH BATS BAUD BAWL BAYS BEAD
BEAK BEAM BEAN BEAR BEAT BEAU BECK BEDS BEEF BEEN BEEP BEER BEES BEET BEGS BELL BELT BEND BENT BERG
BERM BEST BETA BETS BEVY BIAS BIBS BIDE BIDS BIER BIFF BIGS BIKE BILE BILK BILL BIND BINS BIOS BIRD
BITE BITS BLAB BLAH BLED BLEW BLIP BLOB BLOC BLOG BLOT BLOW BLUE BLUR BOAR BOAS BOAT BOBS BOCK BODE
BODS BODY BOGS BOIL BOLA BOLD BOLE BOLL BOLT BOMB BOND BONE BONG BONK BONY BOOK BOOM BOON BOOR BOOS
BOOT BOPS BORE BORN BOSH BOSS BOTH BOTS BOUT BOWL BOWS BOXY BOYS BOZO BRAD BRAE BRAG BRAN BRAS BRAT
BRAY BRED BREW BRIE BRIG BRIM BRIO BROS BROW BUBS BUCK BUDS BUFF BUGS BULB BULK BULL BUMP BUMS BUNG
BUNK BUNS BUNT BUOY BURG BURL BURN BURP BURR BURS BURY BUSH BUSK BUSS BUST BUSY BUTS BUTT BUYS BUZZ
BYES BYRE BYTE

CABS CADS CAFE CAGE CAKE CALF CALK CALL CALM CAME CAMP CAMS CANE CANS CANT CAPE CAPO CAPS CARD CARE
CARP CARS CART CASE CASH CASK CAST CATS CAVE CAWS CAYS CEDE CELL CENT CHAD CHAP CHAR CHAT CHEF CHEM
CHEW CHIC CHIN CHIP CHIT CHOP CHOW CHUB CHUG CHUM CIAO CIGS CINE CITE CITY CLAD CLAM CLAN CLAP CLAW
CLAY CLEF CLEW CLIP CLOD CLOG CLOP CLOT CLOY CLUB CLUE COAL COAT COAX COBS COCA CODA CODE CODS COED
COGS COHO COIF COIL COIN COIR COKE COLA COLD COLT COMA COMB COME COMP CONE CONK CONS COOK COOL COOP
COOS COOT COPE COPS COPY CORD CORE CORK CORM CORN COSH COST COSY COTE COTS COUP COVE COWL COWS COYS
COZY CRAB CRAG CRAM CRAW CRAY CRED CREW CRIB CROP CROW CRUD CRUX CUBE CUBS CUDS CUED CUES CUFF CULL
CULT CUPS CURB CURD CURE CURL CURS CURT CUSP CUSS CUTE CUTS CYAN CYST CZAR

DABS DACE DADO DADS DAFT DAIS DALE DAME DAMN DAMP DAMS DANG DANK DARE DARK DARN DART DASH DATA DATE
DAUB DAWN DAYS DAZE DEAD DEAF DEAL DEAN DEAR DEBS DEBT DECK DEED DEEM DEEP DEER DEFT DEFY DELI DELL
DEMO DENS DENT DENY DESK DEWS DEWY DHOW DIAL DIBS DICE DIED DIES DIET DIGS DIKE DILL DIME DIMS DINE
DING DINK DINS DINT DIPS DIRE DIRK DIRT DISC DISH DISK DITZ DIVA DIVE DOBS DOCK DOCS DODO DOER DOES
DOFF DOGE DOGS DOJO DOLE DOLL DOLT DOME DONE DONS DOOM DOOR DOPE DORK DORM DORY DOSE DOSH DOSS DOST
DOTE DOTH DOTS DOUR DOVE DOWN DOZE DOZY DRAB DRAG DRAM DRAT DRAW DRAY DREW DRIP DROP DRUB DRUG DRUM
DUAL DUBS DUCK DUCT DUDE DUDS DUEL DUES DUET DUFF DUKE DULL DULY DUMB DUMP DUNE DUNG DUNK DUNS DUOS
DUPE DUSK DUST DUTY DYAD DYED DYER DYES DYNE

EACH EARL EARN EARS EASE EAST EASY EATS EAVE EBBS ECHO ECRU EDDY EDGE EDGY EDIT EELS EELY EGAD EGGS
EGOS EKED EKES ELAN ELKS ELLS ELMS ELSE EMIR EMIT EMUS ENDS ENVY EONS EPEE EPIC ERAS ERGO ERGS ERRS
ESPY ETAS ETCH EURO EVEN EVER EVES EVIL EWER EWES EXAM EXEC EXES EXIT EXPO EYED EYES

FACE FACT FADE FADS FAFF FAIL FAIN FAIR FAKE FALL FAME FANG FANS FARE FARM FARO FART FAST FATE FATS
FAUN FAUX FAVE FAWN FAYS FAZE FEAR FEAT FEDS FEED FEEL FEES FEET FELL FELT FEND FENS FERN FESS FEST
FETA FETE FEUD FIAT FIBS FIEF FIFE FIGS FILE FILL FILM FILO FIND FINE FINK FINS FIRE FIRM FIRS FISH
FIST FITS FIVE FIZZ FLAB FLAG FLAK FLAN FLAP FLAT FLAW FLAX FLAY FLEA FLED FLEE FLEW FLEX FLIP FLIT
FLOE FLOG FLOP FLOW FLUB FLUE FLUX FOAL FOAM FOBS FOCI FOES FOGS FOGY FOIL FOLD FOLK FOND FONT FOOD
FOOL FOOT FOPS FORA FORD FORE FORK FORM FORT FOUL FOUR FOWL FOXY FRAP FRAT FRAY FREE FRET FROG FROM
FUEL FULL FUME FUND FUNK FURL FURS FURY FUSE FUSS FUTZ FUZZ

GABS GADS GAFF GAGA GAGS GAIN GAIT GALA GALE GALL GALS GAME GAMY GANG GAOL GAPE GAPS GARB GARS GASH
GASP GATE GAVE GAWK GAWP GAZE GEAR GEEK GEEZ GELD GELS GEMS GENE GENS GENT GERM GETS GHAT GHEE GIBE
GIFT GIGS GILD GILL GILT GINS GIRD GIRL GIRO GIRT GIST GITS GIVE GLAD GLAM GLEE GLEN GLIB GLOB GLOP
GLOW GLUE GLUM GLUT GNAT GNAW GNUS GOAD GOAL GOAT GOBS GODS GOER GOES GOLD GOLF GONE GONG GOOD GOOF
GOON GOOP GORE GORP GORY GOSH GOTH GOUT GOWN GRAB GRAD GRAM GRAN GRAY GREW GREY GRID GRIM GRIN GRIP
GRIT GROG GROK GROW GRUB GUFF GULF GULL GULP GUMS GUNK GUNS GURU GUSH GUST GUTS GUYS GYMS GYRE GYRO

HACK HAFT HAGS HAIL HAIR HAJJ HAKA HAKE HALE HALF HALL HALO HALT HAMS HAND HANG HANK HAPS HARD HARE
HARK HARM HARP HART HASH HASP HAST HATE HATH HATS HAUL HAVE HAWK HAWS HAYS HAZE HAZY HEAD HEAL HEAP
HEAR HEAT HECK HEED HEEL HEFT HEIR HELD HELL HELM HELP HEME HEMP HEMS HENS HERB HERD HERE HERO HERS
HEWN HEWS HICK HIDE HIED HIES HIGH HIKE HILL HILT HIND HINT HIPS HIRE HISS HIST HITS HIVE HIYA HOAR
HOAX HOBO HOBS HOCK HODS HOED HOES HOGS HOLD HOLE HOLY HOME HONE HONK HOOD HOOF HOOK HOOP HOOT HOPE
HOPS HORN HOSE HOST HOTS HOUR HOVE HOWL HOWS HUBS HUED HUES HUFF HUGE HUGS HULA HULK HULL HUMP HUMS
HUNG HUNK HUNT HURL HURT HUSH HUSK HUTS HYMN HYPE HYPO

IAMB IBEX IBIS ICED ICES ICKY ICON IDEA IDEM IDES IDLE IDLY IDOL IFFY ILLS IMAM IMPS INCH INFO INKS
INKY INNS INTO IONS IOTA IRIS IRKS IRON ISLE ISMS ITCH ITEM

JABS JACK JADE JAGS JAIL JAMB JAMS JAPE JARS JAVA JAWS JAYS JAZZ JEAN JEEP JEER JEEZ JELL JERK JESS
JEST JETS JIBE JIBS JIFF JIGS JILT JINK JINN JINX JIVE JOBS JOCK JOEY JOGS JOHN JOIN JOKE JOLT JOSH
JOSS JOTS JOWL JOYS JUDO JUGS JUJU JUMP JUNK JURY JUST JUTE JUTS

KALE KAON KART KAYO KEEL KEEN KEEP KEGS KELP KENO KENS KEPI KEPT KERB KEYS KHAN KICK KIDS KILL KILN
KILO KILT KIND KINE KING KINK KINS KIPS KIRK KISS KITE KITH KITS KIWI KNEE KNEW KNIT KNOB KNOT KNOW
KOAN KOHL KOLA KOOK

LABS LACE LACK LACY LADE LADS LADY LAGS LAID LAIN LAIR LAKE LAMA LAMB LAME LAMP LAMS LAND LANE LANK
LAPS LARD LARK LASH LASS LAST LATE LATH LATS LAUD LAVA LAVE LAWN LAWS LAYS LAZE LAZY LEAD LEAF LEAK
LEAN LEAP LEAS LEEK LEER LEES LEFT LEGS LEIS LEND LENS LENT LESS LEST LETS LEVY LEWD LIAR LIBS LICE
LICK LIDO LIDS LIED LIEF LIEN LIES LIEU LIFE LIFT LIKE LILO LILT LILY LIMB LIME LIMN LIMO LIMP LIMY
LINE LING LINK LINO LINT LION LIPS LIRA LIRE LISP LIST LITE LIVE LOAD LOAF LOAM LOAN LOBE LOBS LOCH
LOCI LOCK LOCO LODE LOFT LOGE LOGO LOGS LOIN LOLL LONE LONG LOOK LOOM LOON LOOP LOOS LOOT LOPE LOPS
LORD LORE LOSE LOSS LOST LOTS LOUD LOUR LOUT LOVE LOWS LUAU LUBE LUCK LUDO LUFF LUGE LUGS LULL LULU
LUMP LUNE LUNG LURE LURK LUSH LUST LUTE LUTZ LUXE LYNX LYRE

MACE MACS MADE MAGE MAGI MAGS MAID MAIL MAIM MAIN MAKE MALE MALL MALT MAMA MANA MANE MANS MANY MAPS
MARE MARK MARL MARS MART MASH MASK MASS MAST MATE MATH MATS MATT MAUL MAWS MAXI MAYO MAZE MAZY MEAD
MEAL MEAN MEAT MEEK MEET MEGA MELD MELT MEME MEMO MEND MENU MEOW MERE MESA MESH MESS META METE MEWL
MEWS MICA MICE MICS MIDI MIEN MIFF MIKE MILD MILE MILK MILL MILS MILT MIME MIND MINE MINI MINK MINS
MINT MINX MIRE MIRY MISS MIST MITE MITT MOAN MOAT MOBS MOCK MODE MODS MOIL MOJO MOLD MOLE MOLL MOLT
MOMS MONK MONO MOOD MOON MOOR MOOS MOOT MOPE MOPS MORE MORN MOSH MOSS MOST MOTE MOTH MOUE MOVE MOWN
MOWS MUCH MUCK MUDS MUFF MUGS MULE MULL MUMS MUNG MUON MURK MUSE MUSH MUSK MUSS MUST MUTE MUTT MYNA
MYTH

NAAN NABS NAFF NAGS NAIF NAIL NAME NANO NAPE NAPS NARC NARK NARY NAVE NAVY NAYS NEAP NEAR NEAT NECK
NEED NEON NERD NEST NETS NEWS NEWT NEXT NIBS NICE NICK NIGH NINE NIPS NITS NOCK NODE NODS NOEL NOES
NOIR NONE NOOB NOOK NOON NOPE NORM NOSE NOSH NOSY NOTE NOUN NOUS NOVA NOWT NUBS NUDE NUKE NULL NUMB
NUNS NUTS

OAFS OAKS OARS OATH OATS OBEY OBIS OBIT OBOE ODDS ODES ODOR OFFS OGLE OGRE OHMS OILS OILY OINK OKAY
OKRA OLEO OMEN OMIT ONCE ONES ONLY ONTO ONUS ONYX OOHS OOPS OOZE OOZY OPAL OPEN OPTS OPUS ORAL ORBS
ORCA ORCS ORES ORZO OUCH OURS OUST OUTS OUZO OVAL OVEN OVER OVUM OWED OWES OWLS OWNS OXEN

PACE PACK PACT PADS PAGE PAID PAIL PAIN PAIR PALE PALL PALM PALP PALS PANE PANG PANS PANT PAPA PAPS
PARA PARE PARK PARS PART PASS PAST PATE PATH PATS PAVE PAWL PAWN PAWS PAYS PEAK PEAL PEAR PEAS PEAT
PECK PECS PEED PEEK PEEL PEEN PEEP PEER PEES PEGS PELF PELL PELT PEND PENS PENT PEON PEPS PERK PERM
PERT PESO PEST PETS PEWS PHEW PICA PICK PICS PIED PIER PIES PIGS PIKE PILE PILL PINE PING PINK PINS
PINT PINY PION PIPE PIPS PITA PITH PITS PITY PIXY PLAN PLAT PLAY PLEA PLEB PLOD PLOP PLOT PLOW PLOY
PLUG PLUM PLUS POCK PODS POEM POET POGO POKE POKY POLE POLL POLO POLY POMP POND PONE PONG PONY POOH
POOL POOP POOR POOS POPE POPS PORE PORK PORT POSE POSH POST POSY POTS POUF POUR POUT PRAM PRAT PRAY
PREP PREV PREY PRIG PRIM PROD PROF PROM PROP PROS PROW PSST PUBS PUCE PUCK PUFF PUGS PUKE PULL PULP
PUMA PUMP PUNK PUNS PUNT PUNY PUPA PUPS PURE PURL PURR PUSH PUSS PUTS PUTT PUTZ PYRE

QUAD QUAY QUID QUIP QUIT QUIZ

RACE RACK RACY RADS RAFT RAGA RAGE RAGS RAID RAIL RAIN RAKE RAMP RAMS RAND RANG RANK RANT RAPS RAPT
RARE RASH RASP RATE RATS RAVE RAYS RAZE RAZZ READ REAL REAM REAP REAR REDO REDS REED REEF REEK REEL
REFS REIN RELY REND RENT REPO REPS REST REVS RHEA RIAL RIBS RICE RICH RICK RIDE RIDS RIFE RIFF RIFT
RIGS RILE RILL RIME RIMS RIND RING RINK RIOT RIPE RIPS RISE RISK RITE RIVE ROAD ROAM ROAN ROAR ROBE
ROBS ROCK RODE RODS ROES ROIL ROLE ROLL ROLY ROMP ROOD ROOF ROOK ROOM ROOT ROPE ROPY ROSE ROSY ROTA
ROTE ROTS ROUE ROUT ROUX ROVE ROWS RUBE RUBS RUBY RUCK RUDE RUED RUES RUFF RUGS RUIN RULE RUMP RUMS
RUNE RUNG RUNS RUNT RUSE RUSH RUSK RUST RUTS RYES

SACK SACS SAFE SAGA SAGE SAGO SAGS SAID SAIL SAKE SALE SALT SAME SAND SANE SANG SANK SANS SAPS SARI
SASH SASS SATE SAVE SAWN SAWS SAYS SCAB SCAD SCAM SCAN SCAR SCAT SCOT SCOW SCUD SCUM SEAL SEAM SEAR
SEAS SEAT SECS SECT SEED SEEK SEEM SEEN SEEP SEER SEES SELF SELL SEMI SEND SENT SERE SERF SETS SETT
SEWN SEWS SEXY SHAD SHAH SHAM SHAY SHED SHEW SHIM SHIN SHIP SHIV SHOD SHOE SHOO SHOP SHOT SHOW SHUN
SHUT SICK SICS SIDE SIFT SIGH SIGN SILK SILL SILO SILT SIMS SINE SING SINK SINS SIPS SIRE SIRS SITE
SITS SIVE SIZE SKEW SKID SKIM SKIN SKIP SKIS SKIT SKUA SLAB SLAG SLAM SLAP SLAT SLAW SLAY SLED SLEW
SLID SLIM SLIP SLIT SLOB SLOE SLOG SLOP SLOT SLOW SLUE SLUG SLUM SLUR SMOG SMUG SMUT SNAG SNAP SNIP
SNIT SNOB SNOG SNOT SNOW SNUB SNUG SOAK SOAP SOAR SOBS SOCK SODA SODS SOFA SOFT SOIL SOLD SOLE SOLO
SOME SONG SONS SOON SOOT SOPS SORE SORT SOTS SOUK SOUL SOUP SOUR SOUS SOWN SOWS SOYA SPAM SPAN SPAR
SPAS SPAT SPAY SPEC SPED SPEW SPIN SPIT SPIV SPOT SPRY SPUD SPUN SPUR STAB STAG STAR STAT STAY STEM
STEP STET STEW STIR STOP STOW STUB STUD STUN STYE SUBS SUCH SUCK SUDS SUED SUER SUES SUET SUIT SULK
SUMO SUMP SUMS SUNG SUNK SUNS SUPS SURD SURE SURF SUSS SWAB SWAG SWAM SWAN SWAP SWAT SWAY SWIG SWIM
SWOT SWUM SYNC

TABS TACK TACO TACT TADS TAGS TAIL TAKE TALC TALE TALK TALL TAME TAMP TAMS TANG TANK TANS TAPE TAPS
TARE TARN TARO TARP TARS TART TASK TATS TAUS TAUT TAWS TAXA TAXI TEAK TEAL TEAM TEAR TEAS TEAT TECH
TEED TEEM TEEN TEES TELL TEMP TEND TENS TENT TERM TERN TEST TEXT THAN THAT THAW THEE THEM THEN THEW
THEY THIN THIS THOU THRU THUD THUG THUS TICK TICS TIDE TIDY TIED TIER TIES TIFF TIKI TILE TILL TILT
TIME TINE TING TINS TINT TINY TIPS TIRE TOAD TOCK TOED TOES TOFF TOFU TOGA TOGS TOIL TOKE TOLD TOLL
TOMB TOME TOMS TONE TONG TONS TONY TOOK TOOL TOOT TOPS TORE TORN TORR TORT TOSH TOSS TOTE TOTS TOUR
TOUT TOWN TOWS TOYS TRAM TRAP TRAY TREE TREK TREY TRIG TRIM TRIO TRIP TROD TROT TROY TRUE TRUG TSAR
TUBA TUBE TUBS TUCK TUFT TUGS TUNA TUNE TUNS TURF TURN TUSH TUSK TUTS TUTU TWEE TWIG TWIN TWIT TWOS
TYKE TYPE TYPO TYRE TYRO TZAR

UGLY ULNA UMPS UNDO UNIT UNTO UPON UREA URGE URIC URNS USED USER USES

VAIN VALE VAMP VANE VANS VAPE VARS VARY VASE VAST VATS VEAL VEEP VEER VEIL VEIN VELD VEND VENT VERB
VERT VERY VEST VETO VETS VIAL VIBE VICE VIED VIES VIEW VILE VINE VINO VIOL VISA VISE VITA VIVA VLOG
VOID VOLE VOLT VOTE VOWS

WACK WADE WADI WADS WAFT WAGE WAGS WAIF WAIL WAIN WAIT WAKE WALE WALK WALL WAND WANE WANT WARD WARE
WARM WARN WARP WARS WART WARY WASH WASP WATT WAVE WAVY WAXY WAYS WEAK WEAL WEAN WEAR WEBS WEDS WEED
WEEK WEEP WEES WEFT WEIR WELD WELL WELT WEND WENT WEPT WERE WEST WETS WHAM WHAT WHEE WHEN WHET WHEW
WHEY WHIM WHIP WHIR WHIT WHIZ WHOA WHOM WHOP WHUP WHYS WICK WIDE WIFE WIGS WIKI WILD WILE WILL WILT
WILY WIMP WIND WINE WING WINK WINO WINS WINY WIPE WIRE WIRY WISE WISH WISP WIST WITH WITS WOAD WOES
WOKE WOKS WOLF WOMB WONK WONT WOOD WOOF WOOL WOOS WORD WORE WORK WORM WORN WORT WOVE WOWS WRAP WREN
WRIT WUSS

YACK YAKS YAMS YANG YANK YAPS YARD YARN YAWL YAWN YAWP YAWS YEAH YEAR YEAS YELL YELP YENS YETI YEWS
YIPS YOBS YOGA YOGI YOKE YOLK YORE YOUR YOWL YUAN YUCK YUKS YULE YURT

ZANY ZAPS ZEAL ZEBU ZEDS ZERO ZEST ZETA ZINC ZINE ZING ZIPS ZITS ZONE ZOOM ZOOS
