# hece

hece helps the editor of a Turkish poetry anthology. You give it a folder of poems as text files,
and it prints an index of the poems by form, with their favorite rhymes. It can also profile each
poet's habits, or show one poem line by line. It only reads your files, and never changes them.

It's made for syllabic verse (hece ölçüsü), whose lines have the same number of syllables and pause
(durak) at the same word breaks. To find the rhymes, it first sets aside the words and suffixes that
two lines repeat at their ends (the redif).

## From members' files to the index
Run `stet build` in this folder, which writes the program to tmp/main. The steps below use the three
files in samples/members, and you can run them as they're shown.

**1. Put the members' .txt files in a folder.** They needn't be tidied. A file may be in UTF-8,
UTF-16 or the old Turkish Windows encoding, and it may hold several poems, with an empty line and
then `---` between them.

**2. Check the titles and signatures.** hece has to guess which lines aren't verse, and `guesses`
lists them:

    $ tmp/main guesses samples/members
    SET ASIDE (6 lines)

      File                        Line  Taken as  Text
      samples/members/ali.txt:3      1  title     Dere Boyu
      samples/members/ali.txt:12    10  title     Kaşların
      samples/members/ali.txt:12    17  poet      Garip Ali
      samples/members/ayse.txt       1  title     Annem
      samples/members/ayse.txt       2  poet      Ayşe Yılmaz
      samples/members/ayse.txt      14  date      12 Mayıs 2019, Sivas

If a guess is wrong, give that poem both labels, `Başlık:` for its title and `Şair:` for its poet,
and put `#` before any other line that isn't verse. Nothing is guessed in a poem with both labels,
such as samples/members/gurbet.txt, which begins like this:

    Başlık: Gurbet
    Şair: Dertli

    Gurbet elden haber gelir

**3. List the pen names,** if members use any. Keep the list out of the poems' folder, where any
.txt file is taken for poetry. This is samples/names.list:

    # Üyeler
    Ali Işık = Garip Ali, A. Işık
    Ayşe Yılmaz = Dertli

**4. Print the index.** `--as-sent` tells hece that the files haven't been tidied, so that it makes
the guesses of step 2.

    $ tmp/main index samples/members --as-sent --names samples/names.list --top 3
    INDEX OF FORMS (4 poems)

    koşma (abab cccb, 11 syllables): 1 poem
      Title  Poet         Meter     Scheme     File                      Lines off the meter
      Annem  Ayşe Yılmaz  11 (6+5)  aaab cccb  samples/members/ayse.txt

    semai (abab cccb, 8 syllables): 1 poem
      Title   Poet         Meter    Scheme     File                        Lines off the meter
      Gurbet  Ayşe Yılmaz  8 (4+4)  aaab cccb  samples/members/gurbet.txt  10

    mani (aaxa, 7 syllables): 2 poems
      Title      Poet      Meter    Scheme  File                        Lines off the meter
      Dere Boyu  Ali Işık  7 (4+3)  aaba    samples/members/ali.txt:3
      Kaşların   Ali Işık  7 (4+3)  aaba    samples/members/ali.txt:12

    FAVORITE RHYMES

      Rhyme  Poems  Pairs  Words
      -aş        1      2  başım, taşım, yaşım
      -az        1      2  yaz, az, saz
      -l         1      2  bilir, gelir, kalır

A meter of `11 (6+5)` has eleven syllables to a line, with a pause after the sixth. In a scheme,
lines that rhyme have the same letter. If a file can't be used, hece names it after the report and
says why.

Check the forms before you print them. A refrain, a singer's mark such as `(x2)`, or one missed
rhyme early in a poem can change its form.

## The forms
The index lists them in this order. An x is a line that needn't rhyme.

| Form | What it means |
|-|-|
| koşma | Quatrains close on one rhyme, as in abab cccb, and lines have 11 syllables. |
| semai | It rhymes like a koşma, and lines have 8 syllables. |
| koşma rhyme | It rhymes like a koşma, in another meter or none. |
| mani | Quatrains rhyme aaxa, and lines have 7 syllables. |
| mani rhyme | It rhymes like a mani, in another meter or none. |
| gazel rhyme | Couplets rhyme aa xa xa. |
| rhymed couplets | Couplets rhyme aa bb. |
| crossed rhyme | Quatrains rhyme abab. |
| enclosed rhyme | Quatrains rhyme abba. |
| alternate rhyme | Quatrains rhyme xaxa. |
| monorhyme | One rhyme runs through the poem. |
| sonnet | The stanzas have 4, 4, 3 and 3 lines, and more than half of the lines rhyme. |
| other metered verse | It has a meter, but none of these forms. |
| free verse | It has no meter, and none of these forms. |

## Other commands and options
`poem` shows how hece read a poem, so use it when an entry in the index surprises you. A bar marks
each pause.

    $ tmp/main poem samples/members/gurbet.txt
    Gurbet, by Dertli [samples/members/gurbet.txt]
      Meter:   8 syllables (7 of 8 lines)
      Pauses:  4+4 (7 of 7 lines)
      Scheme:  aaab cccb
      Form:    semai (abab cccb, 8 syllables)

      Line  Syllables  Verse                          Rhyme       Redif
         4          8  Gurbet elden | haber gelir  a  -l (half)   -ir
         5          8  Halimi bir | Mevla bilir    a  -l (half)   -ir
         6          8  Gözüm yolda | öyle kalır    a  -l (half)   -ır
         7          8  Yüreğimde | bir yara var    b  -ar (full)

         9          8  Dinmez oldu | gözüm yaşım   c  -aş (full)  -ım
        10          9  Dumanlıdır bu garip başım   c  -aş (full)  -ım
        11          8  Yastığımdır | kara taşım    c  -aş (full)  -ım
        12          8  Yollarıma | yağıyor kar     b  -ar (full)

      Exceptions
      line 10:  9 syllables, not 8

`poets` prints a profile of each poet, with their meters, pauses, forms, rhymes and redifs.
`suffixes` prints the built-in list of suffixes. Every command but `suffixes` takes any number of
files and folders, and searches a folder for .txt files. There are more poems to try in samples/.

| Option | What it does |
|-|-|
| `--as-sent` | It reads files that haven't been tidied. Without it, a file is one poem in UTF-8, and only labels give its title and poet. |
| `--names FILE` | It credits each pen name to its poet. |
| `--share PERCENT` | It sets how many of a poem's lines must agree on a meter or on pauses. The default is 80. |
| `--top N` | It sets how many favorite rhymes and redifs are listed. The default is 10. |
| `--suffixes FILE` | It uses your own list of suffixes in place of the built-in one. |

The exit code is 1 if a file was left out or there were no poems, 2 for a wrong option or list, and
3 if output was lost.

## What's proved and what's tested
The compiler proves some rules for every input, and the rest are only tested on examples and on
generated poems. These are the main rules that are proved:
- Unless its file is left out, each line of verse is in one poem or is set aside once by a guess.
- Each poem is in the index once, and in one poet's profile once.
- A line has one syllable for each vowel in its words.
- Two words or names that differ only by dotted and dotless i are never the same.
- A poem gets a meter only if the required share of its lines agree, and its exceptions are exactly
  the other lines.
- A pause only falls between the words that a line was split into.
- Two lines rhyme only on what's left once the words that they repeat, and the listed suffixes that
  can come off both, are set aside.
- A list of names changes nothing in a poem but its poet.

Finding and decoding the files, and splitting them into lines and words, are only tested. So are
the guesses, the schemes, the forms, the rankings and the printed reports. "The proofs in detail",
at the end of this page, says exactly what each proof covers.

# Fine points
You can make an index without reading further. NOTES.md has the rules that are finer still.

## A poem's file
A poem has blank lines between its stanzas. Its labels are optional, and may be `Title:` and
`Poet:`. A line that begins with `#` is a note, for a date or a dedication, and isn't read.

Poems and both kinds of list are read and printed as if they had no byte order marks (U+FEFF),
zero-width spaces (U+200B) or direction marks (U+200E, U+200F). So files in one encoding can be
joined, if each ends with a line break. Two words with only a zero-width space between them are one,
and other invisible characters stay.

## Files as members send them
These rules apply with `--as-sent`, and to `guesses`, which implies it.

**Encodings.** A file with a UTF-16 byte order mark is read as UTF-16, and any other that isn't
UTF-8 as Windows-1254. It's left out if it can't be read so, if Windows-1254 gives Ã, Ä or Å, which
mean damaged UTF-8, or if it has a zero character. ý, þ, ð, Ý, Þ and Ð are read and printed as ı, ş,
ğ, İ, Ş and Ğ.

**Several poems.** A new part begins at a line of three or more of `-`, `=` or `_` just below an
empty line, and at a label that the part already has. Each part with verse is a poem. A part with a
label but no verse leaves the whole file out. Poems that share a file are shown by their first line
of verse, as in `a.txt:12`. One with no poet takes the file's, if the others have just one.

**Headings and signatures.** A *date* is a line with a digit, and a *name* is any other line of two
to four words that all begin with capitals. But a line is neither if more than half of the poem's
other lines have its syllable count.

1. Unless there's a title label, the first line is the title if it's alone in its stanza, or shares
   it with just one name or date.
2. Of what's left, the first stanza and the last are each set aside if they have one or two lines,
   all names or dates. The first such name is the poet, unless a label gives one.
3. The remaining lines' stanzas are found afresh.

Nothing is set aside if the poem has both labels, or if fewer than two lines would be left.

**The guesses have these limits:**
- Verse can be set aside. Any opening line that stands alone is a title, and so is a poet's name
  there. A short first or last stanza goes if its lines are capitalized or have digits, unless they
  have the syllable count of most lines.
- Any name can be taken for the poet, such as a place (Sivas Divriği) or a dedication (Sevgili
  Anneme). A name on one line with a date is only a date.
- A heading or a signature stays verse, and isn't listed, if no stanza break parts it from the poem,
  as when every line is double-spaced. So does one that shares its stanza with two more lines, a
  name of one word or with an uncapitalized word ("Ali usta"), a date in words, and a name or date
  with the syllable count of most lines.
- Bare titles don't part poems, so two poems with no divider or repeated label are one. A divider
  below an empty line always does, even between stanzas or under a title, which is then a poem of
  one line. A label above a repeated one stays with the earlier poem if that lacks it.
- Someone else's poem with no name on it goes to the file's only poet, which `guesses` doesn't show.
- Text in another old encoding is misread as Windows-1254, and a real ý, þ or ð is changed too.

## Pen names
The list of names is in UTF-8. Each line gives a poet, then `=`, then that poet's other names, with
commas between them. A poet may have several lines. Empty lines, and those that begin with `#`, are
passed over.

A poem that's signed with any of a poet's names, by a label or a guess, is shown and profiled under
the name before `=`, as the list first spells it there. Names match whole, whatever their Turkish
case, so `GARİP ALİ` is `Garip Ali`, but `Garip` isn't. Names that aren't listed stay as they are.
With `--as-sent`, a poet's names count as one when an unsigned poem takes its file's poet. `guesses`
still prints each line as it was written.

If the list is wrong, there's no report, and the message names the list and any wrong line. No name
can have two poets, so if two members share a pen name, leave it off the list, and it keeps a
profile of its own.

The list has no part in guessing, so a bare `Dertli` under a poem stays verse, like any name of one
word, until it's given a label.

## Rhymes and suffixes
What two lines repeat at their ends (the redif) is set aside: first whole words, then listed
suffixes. The rhyme is the letters that the remaining stems end with. One letter is a half rhyme
(yarım), two are a full one (tam), and more are a rich one (zengin).

An ending can often be read as shared suffixes in several ways. If any reading leaves a listed root
in either line, the one of those that sets aside the fewest letters is taken (mevsim-i, zalim-i).
Otherwise it's the reading that sets aside the most (yol-da-yım, hal-de-yim).

Particles are suffixes even when they're written apart, if the list in use has them. They are da, de
and ki, and these questions, each in four forms such as mıydı, miydi, muydu and müydü:

    mı mısın mıyım mıyız mısınız mıdır mıydı mıydım mıydın mıydık mıydınız mıydılar
    mıymış mıymışım mıymışsın mıymışız mıymışsınız mıymışlar mıysa

So "müdür" is always taken for the question, never for the noun. A particle is never cut, and it's
set aside with the same suffix joined to the other line's word, so "gönülde" and "gül de" rhyme on
-ül. A likeness that lies wholly within a particle is no rhyme if it also lies within a particle of
the other line, or within suffixes that could come off its word, one or several in a row (var mıdır,
tat-lı-dır). One that reaches past them rhymes, as "gider miyim" and "giyim" do on -iyim.

"sanki" and "inan ki" rhyme on -an, but "eski" is read as es-ki, and doesn't rhyme with "dedim ki"
unless you list it as a root. No other question is a particle, so "ev miysem" and "dağ mıysam" rhyme
on -y.

The verbs de and ye are spelled di and yi before a y. So -iyor comes off diyor and yiyor, and a
suffix that begins with y comes off di and yi, if the list in use has it. Nothing else comes off
those stems, so "dile" rhymes with "bülbüle" on -l.

There's no dictionary, so a root that isn't listed may lose letters that only look like a suffix. If
it ends at its first vowel, as su does, it keeps the start of its suffix instead, which may then
rhyme. Listing it mends either: add it to the roots in a list of your own. The built-in list
explains the format.

    tmp/main suffixes > tmp/ekler.txt
    tmp/main index samples --suffixes tmp/ekler.txt

## The proofs in detail
The proofs are about runs that finish. These jobs are only tested, and the rules below rely on them:
- Dropping invisible characters, splitting a file into lines and a line into words, and knowing a
  label or a numeral.
- Reading letters and accents, and which spellings of a name are one poet's, apart from the rule on
  dotted and dotless i.
- Deciding when a file is left out.
- Passing the options and each file's poems to the proved code, printing its answers, and not
  crashing.

**Reading.** These rules are proved:
- Unless the file is left out, each line that has a vowel, and is no note, label or numeral, is read
  once, under its own number, and is in one stanza.
- A line has one syllable for each vowel in its words.
- Two words, or two poets' names, that differ only in i, İ, ı and I are the same exactly when their
  dots agree. Loose marks are first joined to their letters, and ligatures such as ﬁ spelled out.

Where stanzas begin, and which letters a ligature stands for, are only tested.

**Reading as sent.** These rules are proved:
- Unless the file is left out, each line that would be verse is in exactly one poem or is set aside
  once, under its own number. No other line is. Each line of a poem is in one stanza.
- Guessing sets aside at most five of a poem's lines, and only if two or more remain. It never
  replaces a label, and sets nothing aside from a poem that has both labels.

Decoding, mending letters and taking the file's poet are only tested. So are where parts begin,
which lines are set aside and as what, and that a poem's report is what its remaining verse would
get alone. The parts, guesses and poets are compared with a plain model.

**Pen names.** These rules are proved:
- A list changes nothing in a file's poems but their poets, and a poem's poet has no bearing on its
  meter, pauses, rhymes or form.
- Once a list has been split into names and accepted, looking up a name that matches one on a poet's
  lines gives that poet, as first spelled. Any other name is left as it is.

Splitting the list and deciding which lists are wrong are only tested. So are the rules that a list
never changes which files are left out, and that each poem is shown and profiled under the name
that's looked up. The lists are compared with a plain model, and the reports with those of files
whose labels give the poets' own names.

**Meter.** It's proved that a poem gets a meter exactly when the required share of its lines have
the same syllable count, at least two do, and no other count is as common. Its exceptions are
exactly the other lines.

**Pauses.** These rules are proved:
- A poem with a meter gets pauses exactly when the required share of the lines that keep it fit a
  customary pattern, a customary mix, or one split into two parts of at least two syllables. That
  share then fits the pauses that it gets.
- If enough lines fit one customary pattern, the poem gets the customary pattern that fits the most.
- A line's pauses fall between the words that it was split into, after the syllables that one of the
  poem's patterns gives.
- The exceptions are exactly the lines that keep the meter and fit none of the poem's patterns.

Which patterns are customary, and how ties are broken, are only tested. So are the choice among
mixes and splits, and which pattern marks a line that fits both of a mix.

**Rhyme.** These rules are proved for any two lines that are compared and any suffix list that has
been read:
- Suffixes, rows of them, roots and particles are found exactly as the list has them. But a suffix
  only comes off if it leaves a listed root, a stem with a vowel before its last letter, or de or ye
  as they're spelled in diyor and yiyen. A listed suffix that can't come off may still rhyme.
- Every reading that the list allows is tried, and only those that set aside the most whole words
  count. A particle that's written apart is such a word. The choice among them follows the rule
  under "Rhymes and suffixes".
- Two lines rhyme exactly when the chosen reading's stems end alike, in two words that differ, and
  the likeness is more than an ending in at least one line. An ending is one suffix or particle, or
  a row of suffixes if the other word is a particle. The rhyme is all of that likeness, and the
  stems have no suffix in common that could still come off.
- Two lines are a refrain exactly when the chosen reading sets aside all of both.
- Two different last words that end in the same letter always rhyme, if one of them doesn't end in a
  listed suffix.
- Once any joined particle is off, two different words are set aside as repeated only if they're
  forms of one suffix and one is a particle.
- A word that's a particle is never cut to make a rhyme. It never rhymes with another such word, or
  with letters that lie within suffixes that could come off the other word.
- The order of the two lines doesn't matter.

Two more rules are checked on every call. The chosen reading cuts no listed root that another
reading that counts would leave. And none of those sets aside a letter of the rhyme, unless one of
the rhyming stems is a listed root. Lines that fail this check, or whose readings tie, get no rhyme
(see NOTES.md). It's proved that this never happens if each suffix's forms are of one length.

Reading a list's text and knowing which words are particles are only tested. It's also only tested
that the built-in list's forms are of one length, and that a joined particle gives the same rhyme as
one that's written apart. The same goes for the names half, full and rich, which lines are compared
to make a scheme, and the letters that they get.

**The index and the profiles.** These rules are proved:
- A file that's opened gives one poem or one reason for leaving it out, and nothing more if it's
  reached again. With `--as-sent` it gives each poem that's found in it once, or one reason.
- Each poem is in the index once, under its form.
- Each poem is in one profile once, with just the other poems whose poet's name matches its own.

Finding the files in a folder, with links, locked files and a failing disk, is only tested. So is
the order of poems that tie.

**The rest** is only tested: forms, rankings, the figures in a profile, and the printed reports,
whose pause marks and exceptions are compared with a plain model. The tests include 2,000 poems in
one run, which takes under a second, 20,000 poems in one file, and words of 150,000 letters. With a
list in which one suffix's forms differ in length, such as "a aa", a word made of thousands of them
takes time and memory by the square of its length.
