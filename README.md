# hece

Classifies Turkish poems by syllable count (hece ölçüsü), pauses (durak) and rhyme scheme, indexes
them by form for an anthology, and profiles each poet's habits. It only reads files.

## Running it
`stet build` writes the program to tmp/main. samples/ has some folk poems to try.

    tmp/main poem samples/halk/bag.txt    # meter, pauses, rhymes and exceptions, by line
    tmp/main index samples                # the poems by form, and their favorite rhymes
    tmp/main poets samples --top 3        # each poet's meters, pauses, forms, rhymes and redifs
    tmp/main index samples --share 90     # 90% of the lines must agree, and not the usual 80%

The first of these prints:

    Bağa Girdim, by (unknown poet) [samples/halk/bag.txt]
      Meter:   7 syllables (4 of 4 lines)
      Pauses:  4+3 (4 of 4 lines)
      Scheme:  aaba
      Form:    mani (aaxa, 7 syllables)

      Line  Syllables  Verse                    Rhyme      Redif
         3          7  Bağa girdim | üzüme   a  -z (half)  -üme
         4          7  Çubuk battı | gözüme  a  -z (half)  -üme
         5          7  Çubuk seni | keserim  b
         6          7  Yâr göründü | gözüme  a  -z (half)  -üme

Name any number of files and folders. A folder is searched for .txt files. The exit code is 1 if a
file was left out (each is named, with the reason) or there were no poems, 2 for a wrong option or
suffix list, and 3 if output was lost.

## A poem's file
A file is UTF-8 text that holds one poem, with blank lines between stanzas. The labels are optional,
and may be `Title:` and `Poet:`.

    Başlık: Bağa Girdim
    Şair: Ayşe Işık
    # A line like this one is a note, for a date or a dedication.

    Bağa girdim üzüme
    Çubuk battı gözüme

## Rhymes and suffixes
What two lines repeat at their ends (the redif) is set aside: first whole words, then listed
suffixes. The rhyme is the letters that the remaining stems end with. One letter is a half rhyme
(yarım), two are a full one (tam), and more are a rich one (zengin).

An ending can often be read as shared suffixes in several ways. If any reading leaves a listed root
in either line, the one of those that sets aside the fewest letters is taken (mevsim-i, zalim-i).
Otherwise it's the reading that sets aside the most (yol-da-yım, hal-de-yim).

Particles are suffixes even when they're written apart, if the list in use has them. They are da and
de, and these questions, each in four forms such as mıydı, miydi, muydu and müydü:

    mı mısın mıyım mıyız mısınız mıdır mıydı mıydım mıydın mıydık mıydınız mıymış

So "müdür" is always taken for the question, never for the noun. A particle is never cut, and it's
set aside with the same suffix joined to the other line's word, so "gönülde" and "gül de" rhyme on
-ül. A likeness that lies wholly within a particle is no rhyme if it also lies within a particle of
the other line, or within suffixes that could come off its word, one or several in a row (var mıdır,
tat-lı-dır). One that reaches past them rhymes, as "gider miyim" and "giyim" do on -iyim.

There's no dictionary, so a root that isn't listed may lose letters that only look like a suffix.
Listing it mends that: add it to the roots in a list of your own. The built-in list explains the
format.

    tmp/main suffixes > tmp/ekler.txt
    tmp/main index samples --suffixes tmp/ekler.txt

## What's proved and what's tested
Proved, for a poem that has been read into lines, words and letters:
- A word has one syllable for each vowel.
- A poem gets a meter exactly when the required share of its lines have one syllable count, at least
  two do, and no other count is as common. Its exceptions are exactly the other lines.
- The pauses found in a line fall between words, after the syllables that their pattern gives.
- A rhyme is at the end of both stems, in two words that differ, and the stems have no suffix in
  common that could still come off.
- Among the readings that set aside as many whole words, the one behind a rhyme follows the rule
  above. No other sets aside a letter of the rhyme, unless one of the stems is a listed root, and no
  root that another leaves is cut. Those two are checked on every call, and lines that fail the
  check get no rhyme (see NOTES.md).
- A word that's a particle is never cut to make a rhyme. It never rhymes with another such word, or
  with letters that were found to lie within suffixes.

Looking up suffixes, roots and particles in the list is only tested, and so is finding the suffixes
that could come off a word in a row. So are the rules for a particle that's joined to a word, that
no rhyme is missed, and that the order of two lines doesn't matter.

The function that reads one letter is also proved to take İ and i as i, and I and ı as ı.

Only tested: the rest of reading a file, which pause pattern is chosen, schemes, forms, rankings,
the printed reports, and that each poem is in the index once and in its own poet's profile. The
tests include 2,000 poems in one run, which takes under a second, and words of 150,000 letters. With
a list in which one suffix's forms differ in length, such as "a aa", a word made of thousands of
them takes time and memory by the square of its length.
