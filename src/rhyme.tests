// The helpers come first, and then the tests by subject.
import ./suffixes { built_in_list }

// Describes a rhyme by its kind, its sound and each line's redif, as in "full -ağ [-lar] [-lar]".
fn heard(first: Str, second: Str, list: Suffixes = built_in_list) -> Text {
  a = words.split(first)
  b = words.split(second)
  match compare(a, b, list) {
    none => "none"
    some(:refrain) => "refrain"
    some(:rhyme(found)) => {
      (x, y) = found.endings(a, b)
      "{found.kind().name} {x.sound} [{x.redif}] [{y.redif}]"
    }
  }
}

// Returns the kind and the sound, without the redifs.
fn sound_of(first: Str, second: Str, list: Suffixes = built_in_list) -> Text {
  heard(first, second, list).cut('[').0
}

// Returns what's heard, which has to be the same whichever line comes first.
fn heard_both_ways(a: Str, b: Str, list: Suffixes = built_in_list) -> Text {
  found = heard(a, b, list)
  expect found.cut('[').0 == sound_of(b, a, list)
  found
}

// What the built-in list has

// The forms of each built-in suffix.
const listed: List<List<Text>> = suffixes.built_in_text.utf8_lossy()
  .lines()
  .filter(line => not (line.is_empty() or line.starts_with("#") or line.starts_with("=")))
  .map(line => line.words().map(form => copy form))

const listed_forms: List<Text> = listed.flat_map(forms => forms)

const roots: List<Text> = suffixes.built_in_text.utf8_lossy()
  .lines()
  .filter_map(line => line.strip_prefix("="))
  .flat_map(line => line.words().map(root => copy root))

// Whether a text is nothing but built-in suffixes in a row.
fn is_chain(text: Str) -> Bool {
  text.is_empty()
    or listed_forms.any(form => text.strip_prefix(form) is some(rest) and is_chain(rest))
}

// Returns each ending of a word, apart from the whole of it.
fn tails(word: Str) -> List<Text> {
  spelling = word.char_list()
  List.filled_by(spelling.size - 1, at => letters.to_text(spelling[at + 1..]))
}

// Picks a suffix, and its form in each of two words.
data Pick { suffix: u8, forms: (u8, u8) }
type Chain = List<Pick> where 1 <= it.size <= 6

fn spelled(chain: Chain) -> (Text, Text) {
  var first = "", second = ""
  for pick in chain {
    forms = listed[Int(pick.suffix) % listed.size]
    first.add(forms[Int(pick.forms.0) % forms.size])
    second.add(forms[Int(pick.forms.1) % forms.size])
  }

  (first, second)
}

// What the grammar has

// Spells an ending with each of the four vowels that its ı stands for, and an a or an e to match.
fn in_harmony(ending: Str) -> List<Text> {
  [("ı", "a"), ("i", "e"), ("u", "a"), ("ü", "e")].map(
    ((narrow, wide)) => ending.replace("ı", narrow).replace("a", wide)
  )
}

const short_persons: List<Text> = ["m", "n", "", "k", "nız", "lar"]
const long_persons: List<Text> = ["ım", "sın", "", "ız", "sınız", "lar"]

// The question takes every person of "to be", in the present and both pasts. Of the conditional,
// only mıysa itself is a particle (see README.md).
fn question_endings() -> List<Text> {
  present: List<Text> = ["", "yım", "sın", "dır", "yız", "sınız"]
  present
    + short_persons.map(person => "ydı{person}")
    + long_persons.map(person => "ymış{person}")
    + ["ysa"]
}

const questions: List<List<Text>> = question_endings().map(ending => in_harmony("mı{ending}"))

const particles: List<List<Text>> = questions + [["da", "de"], ["ki"]]

// These endings come from the grammar and not from the list, so that they show what it lacks.
// They leave out -nı, which it's known to lack (see NOTES.md).
fn everyday_endings() -> List<Text> {
  past = short_persons.map(person => "dı{person}") + long_persons.map(person => "mış{person}")
  wish = short_persons.map(person => "sa{person}")
  to_be = (past + wish).map(ending => "y{ending}") + ["yken"]
  after_vowel = ["sa", "malı", "makta", "da", "ında"].flat_map(mood => to_be.map(be => mood + be))
  past
    + wish
    + after_vowel
    + ["mayın", "mayınız", "mayalım", "mayabilir", "daki", "ındaki", "larındakiler"]
}

// Letters and whole words

test heard {
  "gel", "kal"                                    => "half -l [] []"
  "gül", "BÜLBÜL!"                                => "full -ül [] []"
  "gece", "hece"                                  => "rich -ece [] []"
  "yâr", "diyar"                                  => "rich -yar [] []"
  "dağlar", "bağlar"                              => "full -ağ [-lar] [-lar]"
  "dağlar", "bahar"                               => "full -ar [] []"
  "yollarında", "ellerinde"                       => "half -l [-larında] [-lerinde]"
  "Tozar Elif Elif diye", "Gezer ELİF, Elif diye" => "half -z [-ar elif elif diye] [-er elif elif diye]"
  "gelir mi?", "kalır mı?"                        => "half -l [-ir mi] [-ır mı]"
  "Gel gör beni", "gel, gör beni!"                => "refrain"
}

test "dotted and dotless i don't rhyme, and don't repeat each other" {
  expect heard("KIR", "BİR") == "half -r [] []"
  expect heard("KIR", "sır") == "full -ır [] []"
  expect heard("o KIR", "o kir") == "half -r [] []"
  expect heard("o KİR", "o kir") == "refrain"
}

test "what's set aside makes no rhyme" {
  expect heard("dağlar", "yollar") == "none"
  expect heard("dağlar", "gelir") == "none"
  expect heard("taş bizimdir", "yol bizimdir") == "none"
  expect heard("bana gel", "gel") == "none"
}

// The stems end in different letters, so only what's added to them could rhyme.
test "no suffix or repeated word makes two stems rhyme" {
  suffix = each("", "lar", "ımız", "dan", "ın", "a", "dı", "mış", "sız", "lık", "larımızdan")
  repeated = each("", " gibi", " var benim", " mı")
  expect heard("şu dağ{suffix}{repeated}", "bu saz{suffix}{repeated}") == "none"
}

test "a repeated word changes nothing but the redif" (first: u8, second: u8) {
  ends = ["dağlar", "bağlar", "bahar", "gelir", "kalır", "gül", "mi", "mı", "yolda", "sıla"]
  a = "o " + ends[Int(first) % ends.size]
  b = "bu " + ends[Int(second) % ends.size]
  expect sound_of("{a} yine", "{b} YİNE") == heard_both_ways(a, b).cut('[').0
}

// Suffixes

test "several suffixes in a row are all set aside" {
  expect heard("dağlardayım", "yollardayım") == "none"
  expect heard("kapısında", "bahçesinde") == "none"
  expect heard("yoldayım", "haldeyim") == "half -l [-dayım] [-deyim]"
}

// These stems are too short to be cut, and no listed root begins with one.
test "whatever suffixes two words share, they rhyme as their stems do" (chain: Chain) {
  (x, y) = spelled(chain)
  expect heard("dağ{x}", "saz{y}") == "none"
  expect heard("yol{x}", "hal{y}") == "half -l [-{x}] [-{y}]"
  expect heard("dağ{x} var", "bağ{y} var") == "full -ağ [-{x} var] [-{y} var]"
}

test "the negative, the participle in -dık and -abil make no rhyme" {
  expect heard("gelmiyor", "bakmıyor") == "none"
  expect heard("sevdiğim", "baktığım") == "none"
  expect heard("gelebilir", "bakabilir") == "none"
}

test "the conditional, the past of a wish and -ki make no rhyme" {
  expect heard("sevseydim", "baksaydım") == "none"
  expect heard("gelsen", "kalsan") == "half -l [-sen] [-san]"
  expect heard("gözündeki", "sözündeki") == "full -öz [-ündeki] [-ündeki]"
}

test "whatever everyday ending two words have, they rhyme as their stems do" {
  for back in everyday_endings() {
    front = back.replace("a", "e").replace("ı", "i")
    expect heard("kal{back}", "gel{front}") == "half -l [-{back}] [-{front}]"
    expect heard("bak{back}", "sev{front}") == "none"
  }
}

// These come from the grammar too. Each takes a y after a vowel.
test "the y that joins an ending to a vowel makes no rhyme" {
  endings = "a ı la ım ız ın dı mış sa ken acak alım abil an arak ıp ış ışı ışlar ışında ınca"
  ending = each(endings.words().list())

  // After an a or an e, a vowel is never rounded.
  forms = copy in_harmony(ending).first_items(if ending.starts_with("a") { 2 } else { 4 })
  for x in forms {
    for y in forms {
      expect heard_both_ways("kovay{x}", "yürüy{y}") == "none"
      expect heard_both_ways("aray{x}", "taray{y}") == "rich -ara [-y{x}] [-y{y}]"
    }
  }
}

// Roots

test "a listed root keeps its letters" { expect heard("mevsimi", "zalimi") == "full -im [-i] [-i]" }

test "roots that end like a suffix keep their rhyme" {
  expect heard("hevesine", "nefesine") == "full -es [-ine] [-ine]"
  expect heard("derdim", "yurdum") == "full -rd [-im] [-um]"
  expect heard("dostum", "postum") == "rich -ost [-um] [-um]"
  expect heard("ihsan", "baksan") == "rich -san [] []"
  expect heard("noksan", "yatsan") == "rich -san [] []"
  expect heard("tutsak", "kalsak") == "rich -sak [] []"
  expect heard("yüksek", "gelsek") == "rich -sek [] []"
  for word in ["feryadı", "inadı", "kanadı", "muradı"] {
    expect heard(word, "evladı") == "full -ad [-ı] [-ı]"
  }
}

test "of two listed roots, the longer is kept" {
  list = suffixes.parse("ı\nım\nmı\n= kal kalım")
  expect heard("kalımı", "salımı", list) == "rich -alım [-ı] [-ı]"
}

// The other word is no listed root, and ends in all of this one. A suffix may complete a longer
// root, as de-niz does.
test "whatever suffixes follow a listed root, all of it rhymes" (chain: Chain) {
  ending = spelled(chain).0
  for root in roots {
    word = root + ending
    sound = (heard_both_ways(word, "çok{word}").words().get(1) else "").trim_prefix("-")
    expect sound.first_bytes(root.size) == root
    expect roots.has(sound)
  }
}

// Stems that end at their first vowel

test "a suffix after ne, bu, şu or o makes no rhyme" {
  expect heard("nedir", "güzeldir") == "none"
  expect heard("neydi", "hastaydı") == "none"
  expect heard("odur", "budur") == "none"
  expect heard("budur", "şudur") == "half -u [-dur] [-dur]"
}

test "a root that only begins like bu or o keeps its rhyme" {
  expect heard("olayım", "bulayım") == "half -l [-ayım] [-ayım]"
  expect heard("oda", "yolda") == "full -da [] []"
  expect heard("omuz", "kolumuz") == "rich -muz [] []"
  expect heard("oyun", "suyun") == "rich -yun [] []"
}

// These are the stems of everyday Turkish that end at their first vowel. They come from the grammar
// and not from the list. A suffix may complete a longer root, as de-niz does, and then it can
// rhyme.
test "whatever suffixes follow a stem of one open syllable, they make no rhyme" (chain: Chain) {
  (x, y) = spelled(chain)
  for stem in ["bu", "şu", "o", "ne", "su", "de", "ye"] {
    word = stem + x
    if not roots.any(root => root.size > stem.size and word.starts_with(root)) {
      expect heard(word, "dağ{y}") == "none"
    }
  }
}

test "a suffix after di or yi makes no rhyme" {
  expect heard("geliyor", "diyor") == "none"
  expect heard("diyen", "söyleyen") == "none"
  expect heard("gidiyor", "diyor") == "half -d [-iyor] [-iyor]"
}

test "a word that only begins like di or yi keeps its rhyme" {
  expect heard("dile", "bülbüle") == "half -l [-e] [-e]"
  expect heard("diye", "niye") == "full -iy [-e] [-e]"
  expect heard("diyaraki", "sevyaraki") == "rich -yar [-aki] [-aki]"
}

test "whatever suffixes follow de and ye as they're spelled before a y, only the stem rhymes" (
  chain: Chain,
) {
  for (x, y) in [("", ""), spelled(chain)] {
    for stem in ["d", "y"] {
      expect heard_both_ways("{stem}iyor{x}", "seviyor{y}") == "none"
      expect heard_both_ways("{stem}iyor{x}", "gü{stem}üyor{y}")
        == "half -{stem} [-iyor{x}] [-üyor{y}]"
      for form in listed_forms.filter(one => one.starts_with("y")) {
        word = "{stem}i{form}{x}"
        if word.strip_prefix("diyar") is some(rest) and is_chain(rest) {
          // It's also the listed root diyar with suffixes, and a root is never cut into.
          expect heard_both_ways(word, "sevyar{rest}") == "rich -yar [-{rest}] [-{rest}]"
        } else {
          expect heard_both_ways(word, "sev{form}{y}") == "none"
          expect heard_both_ways(word, "sevo{form}{y}") == "none"
        }
      }
    }
  }
}

test "the -iyor of diyor and yiyor makes no rhyme with any other suffix" {
  word = each("diyor", "yiyor")
  for form in listed_forms { expect heard_both_ways(word, "sev{form}") == "none" }
}

test "diyor and yiyen lose just the suffixes that the list in use has" {
  expect heard("diyor", "geliyor", suffixes.parse("iyor")) == "none"
  expect heard("yiyen", "söyleyen", suffixes.parse("yen\nen")) == "none"
  expect heard("diyor", "geliyor", suffixes.parse("lar")) == "rich -iyor [] []"
}

// Which words are particles

test "a question with an ending is a particle" {
  expect heard("sever miydin", "arar mıydın") == "none"
  expect heard("gül müdür", "dil midir") == "half -l [müdür] [midir]"
  expect heard("kalırmıydı", "gelir miydi") == "half -l [-ırmıydı] [-ir miydi]"
  expect heard("yeni müdür", "bu gündür") == "none"
}

test "a word that's only like a suffix still rhymes" {
  expect heard("sen de yan", "dayan") == "rich -yan [] []"
  expect heard("sevda", "o da") == "full -da [] []"
  expect heard("yalnız sen", "gelsen") == "rich -sen [] []"
}

test "two forms of one suffix that are no particles are two words" {
  expect heard("gel yan", "kal yen") == "half -n [] []"
  expect heard("gel sen", "kal san") == "half -n [] []"
}

// If they're no repeated word, the words before them can't matter.
test "two forms of a suffix are a repeated word exactly when one is a particle" {
  forms = each(listed)
  for x in forms {
    for y in forms {
      is_repeated = x == y or particles.any(apart => apart.has(x) or apart.has(y))
      expected = if is_repeated { "full -ül [{x}] [{y}]" } else { heard("dağ {x}", "saz {y}") }
      expect heard("gül {x}", "tül {y}") == expected
    }
  }
}

test "a particle is only one if the list has it" {
  list = suffixes.parse("a e\nı i")
  expect heard("evde", "ben de", list) == "full -de [] []"
  expect heard("seni", "gelir mi", list) == "half -i [] []"
  expect heard("sever miydi", "arar mıydı", list) == "full -yd [-i] [-ı]"
}

// Setting a particle aside

test "a particle is set aside with the same suffix joined to a word" {
  expect heard("gönülde", "gül de") == "full -ül [-de] [de]"
  expect heard("kalırmı", "gelir mi") == "half -l [-ırmı] [-ir mi]"
}

test "a particle is set aside whole with any of its forms" {
  forms = each(particles)
  for x in forms {
    for y in forms {
      expect heard("gül {x}", "dil {y}") == "half -l [{x}] [{y}]"
      expect heard("gül{x}", "dil {y}") == "half -l [-{x}] [{y}]"
    }
  }
}

test "a joined particle counts as if it were written apart" {
  expect heard("ağaçta", "saç da") == "full -aç [-ta] [da]"
  expect heard("taş gülde", "baş gül de") == "full -aş [gülde] [gül de]"
  expect heard("o gülde", "o gül de") == "refrain"
  expect heard("gönüldemi", "gül de mi") == "full -ül [-demi] [de mi]"
  expect heard("gönülde mi", "gül demi") == "full -ül [-de mi] [demi]"
  expect heard("gülde", "de") == "none"
}

test "a joined particle that can be cut in two ways follows the same rule" {
  list = suffixes.parse("da nda\nun\n= zaman")
  expect heard("yolunda", "kolun da", list) == "full -ol [-unda] [-un da]"
  expect heard("zamanda", "duman da", list) == "rich -man [-da] [da]"
  expect heard("kapısında", "yazısı da", list) == "rich -ısı [-nda] [da]"
}

test "a particle that both lines have changes nothing but the redif" (chain: Chain) {
  (x, y) = spelled(chain)
  lines = [("o gönül", "bu gül"), ("o yol{x}", "bu hal{y}"), ("taş gül{x}", "baş gül{x}")]
  for forms in particles {
    for (a, b) in lines {
      expected = sound_of(a, b)
      for form in forms {
        expect sound_of("{a}{form}", "{b} {forms[0]}") == expected
        expect sound_of("{a} {form} var", "{b}{forms[0]} var") == expected
      }
    }
  }
}

test "a word doesn't rhyme with itself when one loses a particle" {
  expect heard("o bahçede", "bu bahçede de") == "none"
}

// Rhyming with a particle

test "a particle that's written apart makes no rhyme" {
  expect heard("seni", "gelir mi") == "none"
  expect heard("evde", "ben de") == "none"
  expect heard("gidersin", "gelir misin") == "none"
  expect heard("dedim ki", "gözündeki") == "none"
}

test "a particle makes no rhyme with several suffixes in a row" {
  expect heard("gelmelisin", "döner misin") == "none"
  expect heard("var mıdır", "tatlıdır") == "none"
  expect heard("var mıdır da", "tatlıdırda") == "none"
}

test "a likeness that reaches past the suffixes rhymes with a particle" {
  expect heard("gider miyim", "giyim") == "rich -iyim [] []"
  expect heard("gül midir", "sevgidir") == "rich -idir [] []"
}

test "no particle rhymes with any suffix or particle" {
  particle = each(particles.flat_map(forms => forms))
  joined = listed.flat_map(forms => forms.map(form => "saz{form}"))
  apart = particles.flat_map(forms => forms.map(form => "saz {form}"))
  for other in joined + apart { expect heard_both_ways("dağ {particle}", other) == "none" }
}

// The first suffix of the row may hold just part of the likeness, as in gel-meli-sin.
test "no particle rhymes with any row of suffixes that ends like it" {
  particle = each(particles.flat_map(forms => forms))
  for tail in tails(particle).filter(ending => is_chain(ending)) {
    for form in listed_forms {
      expect heard_both_ways("saf {particle}", "sev{form}{tail}") == "none"
    }
  }
}

// No suffix has a v or an f, so none reaches into these stems.
test "a particle's ending rhymes exactly when it isn't suffixes in the other word" {
  particle = each(particles.flat_map(forms => forms))
  for tail in tails(particle) {
    expected = if is_chain(tail) { "none" } else { "-{tail}" }
    found = heard_both_ways("saf {particle}", "sev{tail}")
    expect (found.words().get(1) else found) == expected
  }
}

// Readings that dispute each other

// The readings are dal-la with koll-e, and dall-a with kol-le. Either would rhyme on an l that the
// other takes for a suffix.
test "a letter that any reading sets aside doesn't rhyme" {
  list = suffixes.parse("la e\na le")
  expect heard_both_ways("dalla", "kolle", list) == "none"
}

test "there's no rhyme if keeping one line's root would cut the other's" {
  list = suffixes.parse("la e\na lle\n= dall kolll")
  expect heard_both_ways("dalla", "kollle", list) == "none"
}

// The readings are dal-la with koly-e, and dall-a with kol-ye. Only the second has a likeness.
test "there's no rhyme if two readings that leave a root tie" {
  list = suffixes.parse("la e\na ye\n= dal kol")
  expect heard_both_ways("dalla", "kolye", list) == "none"
}

// Each built-in suffix's forms are of one length, so its readings never dispute each other.
expect listed.all(forms => forms.all(form => form.char_count() == forms[0].char_count()))

// The order of the two lines

table Piece | text: Str {
  space     | " "
  gul       | "gül"
  zalim     | "zalim"
  de        | "de"
  de_apart  | " de"
  mi        | "mi"
  mi_apart  | " mi"
  i         | "i"
  n         | "n"
  sin       | "sin"
}

type Pieces = List<Piece> where it.size <= 5

test "a rhyme doesn't depend on which line comes first" (x: Pieces, y: Pieces, both: Pieces) {
  a = "ol" + (x + both).map(piece => piece.text).join("")
  b = "el" + (y + both).map(piece => piece.text).join("")
  for list in [built_in_list, suffixes.parse("de nde\ni mi\nin n sin\nmisin\n= zalim gül")] {
    mirrored = compare(words.split(b), words.split(a), list).map(echo => {
      :rhyme(found) = echo else return echo
      Reading { first, second } = found.reading
      :rhyme(Rhyme { ..found, reading: Reading { first: second, second: first } })
    })

    expect compare(words.split(a), words.split(b), list) == mirrored
  }
}
