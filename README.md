# hece

Classifies Turkish poems by syllable count (hece ölçüsü), pauses (durak) and rhyme scheme, indexes
them by form for an anthology, and profiles each poet's habits. It only reads files.

## Running it
`stet build` writes the program to tmp/main. samples/ has some folk poems to try.

    tmp/main poem samples/halk/bag.txt    # meter, pauses, rhymes and exceptions, by line
    tmp/main index samples                # the poems by form, and their favorite rhymes
    tmp/main poets samples --top 3        # each poet's meters, pauses, forms, rhymes and redifs
    tmp/main index samples --share 90     # 90% of the lines must agree, and not the usual 80%

The first of these prints:

    Bağa Girdim, by (unknown poet) [samples/halk/bag.txt]
      Meter:   7 syllables (4 of 4 lines)
      Pauses:  4+3 (4 of 4 lines)
      Scheme:  aaba
      Form:    mani (aaxa, 7 syllables)

      Line  Syllables  Verse                    Rhyme      Redif
         3          7  Bağa girdim | üzüme   a  -z (half)  -üme
         4          7  Çubuk battı | gözüme  a  -z (half)  -üme
         5          7  Çubuk seni | keserim  b
         6          7  Yâr göründü | gözüme  a  -z (half)  -üme

Name any number of files and folders. A folder is searched for .txt files. The exit code is 1 if a
file was left out (each is named, with the reason) or there were no poems, 2 for a wrong option or
suffix list, and 3 if output was lost.

## A poem's file
A file is UTF-8 text that holds one poem, with blank lines between stanzas. The labels are optional,
and may be `Title:` and `Poet:`.

    Başlık: Bağa Girdim
    Şair: Ayşe Işık
    # A line like this one is a note, for a date or a dedication.

    Bağa girdim üzüme
    Çubuk battı gözüme

## Rhymes and suffixes
What two lines repeat at their ends (the redif) is set aside: first whole words, then listed
suffixes. The rhyme is the letters that the remaining stems end with. One letter is a half rhyme
(yarım), two are a full one (tam), and more are a rich one (zengin).

An ending can often be read as shared suffixes in several ways. If any reading leaves a listed root
in either line, the one of those that sets aside the fewest letters is taken (mevsim-i, zalim-i).
Otherwise it's the reading that sets aside the most (yol-da-yım, hal-de-yim).

Particles are suffixes even when they're written apart, if the list in use has them. They are da and
de, and these questions, each in four forms such as mıydı, miydi, muydu and müydü:

    mı mısın mıyım mıyız mısınız mıdır mıydı mıydım mıydın mıydık mıydınız mıydılar mıymış

So "müdür" is always taken for the question, never for the noun. A particle is never cut, and it's
set aside with the same suffix joined to the other line's word, so "gönülde" and "gül de" rhyme on
-ül. A likeness that lies wholly within a particle is no rhyme if it also lies within a particle of
the other line, or within suffixes that could come off its word, one or several in a row (var mıdır,
tat-lı-dır). One that reaches past them rhymes, as "gider miyim" and "giyim" do on -iyim.

The verbs de and ye are spelled di and yi before a y. So -iyor comes off diyor and yiyor, and a
suffix that begins with y comes off di and yi, if the list in use has it. Nothing else comes off
those stems, so "dile" rhymes with "bülbüle" on -l.

There's no dictionary, so a root that isn't listed may lose letters that only look like a suffix. If
it ends at its first vowel, as su does, it keeps the start of its suffix instead, which may then
rhyme. Listing it mends either: add it to the roots in a list of your own. The built-in list
explains the format.

    tmp/main suffixes > tmp/ekler.txt
    tmp/main index samples --suffixes tmp/ekler.txt

## What's proved and what's tested
The proofs are about runs that finish. That the program doesn't crash is only tested.

**Reading.** Proved: every line of a file that has a vowel, and is no note, label or numeral, is
read once, under its own number, and is in one stanza. It has one syllable for each vowel in its
words. Two words, or two poets' names, that differ only in i, İ, ı and I are the same exactly when
their dots agree. That's proved of them as they're written, once loose marks are joined and
ligatures are spelled out as Unicode's tables say. Only tested: splitting a file into lines and a
line into words, knowing a label or a numeral, refusing a wrongly converted file, where stanzas
begin, which letters a ligature stands for, and how other letters and accents are read.

**Meter.** Proved: a poem gets a meter exactly when the required share of its lines have one
syllable count, at least two do, and no other count is as common. Its exceptions are exactly the
other lines.

**Pauses.** Proved:
- A poem with a meter gets pauses exactly when the required share of the lines that keep it fit a
  customary pattern, a customary mix or a split in two. That share then fits the pauses that it
  gets.
- If enough lines fit one customary pattern, the customary pattern that the most fit is taken.
- A line's pauses fall between words, after the syllables that one of the poem's patterns gives.
- The exceptions are exactly the lines that keep the meter and fit none of the poem's patterns.

Only tested: which patterns are customary, how ties are broken, the choice among mixes and splits,
and which pattern marks a line that fits both of a mix.

**Rhyme.** Proved, for any two lines and any list that has been read:
- Suffixes, rows of them, roots and particles are found exactly as the list has them. Here and
  below, a suffix can only come off if it leaves a listed root, a stem with a vowel before its last
  letter, or de or ye as they're spelled in diyor and yiyen. Any other may still rhyme.
- Every reading that the list allows is tried. Among those that set aside the most whole words, the
  one behind a rhyme follows the rule above. No other sets aside a letter of the rhyme, unless one
  of the stems is a listed root, and no root that another leaves is cut.
- Those last two are checked on every call, and lines that fail the check, or whose readings tie,
  get no rhyme (see NOTES.md). That never happens if each suffix's forms are of one length.
- Otherwise two lines rhyme exactly when their stems end alike, in two words that differ, and the
  likeness isn't just suffixes or particles in both. The rhyme is all of that likeness, and the
  stems have no suffix in common that could still come off. Two lines are a refrain exactly when all
  of both is set aside.
- Two different last words that end in the same letter always rhyme, if one of them doesn't end in a
  listed suffix.
- Once any joined particle is off, two different words are set aside as repeated only if they're
  forms of one suffix and one is a particle.
- A word that's a particle is never cut to make a rhyme. It never rhymes with another such word, or
  with letters that lie within suffixes that could come off the other word.
- The order of the two lines doesn't matter.

Only tested: reading a list's text, which words are particles, that the built-in list's forms are of
one length, and that a joined particle gives the same rhyme as one that's written apart. So are the
names half, full and rich, which lines are compared to make a scheme, and that a line that comes
again keeps its letter.

**The index and the profiles.** Proved: a file that's opened gives one poem or one reason for
leaving it out, and nothing more if it's reached again. Each poem is in the index's lists once,
under its form. It's in one profile's list once, with just the other poems of its poet. Only tested:
finding the files in a folder, with links, locked files and a failing disk, and printing the lists
and the reasons.

**The rest** is only tested: forms, rankings, the figures in a profile, and the printed reports,
whose pause marks and exceptions are compared with a plain model. The tests include 2,000 poems in
one run, which takes under a second, and words of 150,000 letters. With a list in which one suffix's
forms differ in length, such as "a aa", a word made of thousands of them takes time and memory by
the square of its length.
