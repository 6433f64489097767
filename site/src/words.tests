test "the list has everyday words, with their endings" {
  for word in ["cat", "frogs", "whipped", "tadpoles", "color", "colour"] { expect is_word(word) }
}

test "fragments and abbreviations aren't words" {
  for word in ["", "at", "fro g", "tadpol", "mph", "xiv"] { expect not is_word(word) }
}

test "every word is three to eight small letters" {
  for word in word_list() {
    expect shortest_word <= word.size <= longest_word
    expect word.bytes.all(letter => letter is 'a'..='z')
  }
}

test "the frog only writes words from the list" {
  for word in pond_words { expect word_list().has(word) }
}

test "slurs aren't words, but harmless words that look like them or have been used as them are" {
  for word in ["kraut", "limeys", "papist", "micks", "gypsies", "bushmen"] {
    expect not is_word(word)
  }

  for word in ["cracker", "guinea", "gypsum", "mongrel", "pansy", "spice", "white"] {
    expect is_word(word)
  }
}

// How the slurs that were in the dictionary begin, in each of their spellings.
const slur_stems: List<Text> = [
  "bushm", "coloreds", "faggot", "fagot", "gimp", "gips", "golliw", "gollyw", "gringo", "gyp",
  "harelip", "kraut", "limey", "mick", "midget", "mongol", "octoroon", "oriental", "paleface",
  "papis", "pom", "poofs", "redneck", "schizo", "sheeni", "sheeny", "sodomit", "welsh", "whitey",
  "whitie",
]

// The player, the hints and the frog have no words but these.
test "the only words that begin as a slur does are harmless ones, whatever their endings" {
  alike = (word_list().map(word => "{word}") + pond_words).filter(
    word => slur_stems.any(stem => word.starts_with(stem))
  )
  expect alike.join(" ")
    == "gypsum gypsums mickey mickeys pomade pomaded pomades pomading pomander pommel pommeled "
      + "pommels pomp pompano pompanos pompom pompoms pompous pomps schizoid welsh"
}

test "the words that the frog won't suggest can still be played" {
  for word in unfit_words { expect word_list().has(word) }
}

// How those words begin. A few more are too short to tell by that.
const unfit_stems = """
    adulter amator amorous anal anus areol arous arsing asexual bareback bastard bawd beefcake
    bestial bimbo bisex boink bollix bollock bondage boner bonk boob booty bordello bosom brothel
    bugger bunghole busty buxom canoodl carnal castrat chancre chesty cleavage clit cock coit condom
    copulat crap cretin crippl crotch cuckold cybersex dammit damn debauch deflower dick diddl
    dingus dong douch effed effing erectile erection erotic eunuch fagg falsie fannie fanny fart
    fellat fetish fisting flasher fleshpot flooz fondl foreplay foreskin frig gay genital gigolo
    glans goddam gonad greaser grop halfwit hardcore harem harlot herpes hetero hicke hooker hooter
    hornie horny hump hussi hussy hymen imbecil impoten incest incubus jackass kinkie kinkil kinky
    knocker labia labium lech lesbi lewd libid lingerie lube lust mammi mammy minx mistress molest
    moron naked necking niggard nipple nonce nookie nooky nubile nude nudi nutter nymphet nympho
    obscen oedip onan orgas orgi orgy panky pantie paramour pecker pederas peepshow penil penis
    perine perv phall pimp pinup piss playboy playgirl ponce poncing poncy poof prepuc priap prick
    prurien pube pubi pudend pussi putz queer quickie randi randy rapine raunch ravish rectal rectum
    ribald rimming risque sadis salac satyr schmuck scrot seduc semen sensual seraglio sex shag siss
    slattern smegma smut snog sodd sodom sperm spunk stripper strumpet succub swinger syphil tantra
    tartie tarty testes testicle testis topless tosser toyboy trollop tryst turd twerk twink unchast
    vagin venere vibrator virgin voyeur vulv wanton wazoo weenie wench whore wiener wienie willies
    willy womanise womaniz
    """

const fit_lookalikes = """
    analects analog analogs analogue analogy analyse analysed analyser analyses analysis analyst
    analysts analytic analyze analyzed analyzer analyzes cockade cockades cockatoo cockcrow cocked
    cocker cockerel cockeyed cockier cockiest cockily cocking cockle cockled cockles cockling
    cockney cockneys cockpit cockpits cocksure cocktail cocky crape crapes crotchet dickens dicker
    dickered dickers dickey dickeys dickier dickiest dongle dongles farther farthest farthing
    fondly frigate frigates fright frighted frighten frights frigid frigidly humpback humph
    humphed humphing humphs luster lustre lustred lustres lustring lustrous pervade pervaded
    pervades perverse pimple pimpled pimples pimplier pimply prickle prickled prickles prickly
    sexism sexisms sexist sexists sextant sextants sextet sextets sexton sextons sextuple shaggier
    shaggy sodden soddenly twinkle twinkled twinkles twinkly
    """

test "she won't suggest a word with any ending, but will a harmless one that begins as it does" {
  stems = unfit_stems.words().list()
  fit = (word_list().map(word => "{word}") + pond_words).filter(word => is_fit_to_suggest(word))
  alike = fit.filter(word => stems.any(stem => word.starts_with(stem)))
  expect alike.join(" ") == fit_lookalikes.words().list().join(" ")
  for word in ["ass", "asses", "eff", "effs", "hos", "tit"] { expect not is_fit_to_suggest(word) }
  for word in ["assess", "hose", "title"] + pond_words { expect is_fit_to_suggest(word) }
}
