# Notes

## Rules that must always hold
1. A line has one syllable for each of its vowels.
2. Dotted and dotless i are never taken for each other, in capitals or in small letters.
3. A poem gets a meter only when the required share of its lines agree, and then every line that
   differs is listed by its number in the file.
4. A pause is never placed inside a word.
5. What two lines repeat never passes for a rhyme:
   - Repeated words never count toward one. Nor do letters that can be read as shared listed
     suffixes, however many in a row and even in diyor or yiyen, unless they belong to a listed root
     in one of the lines.
   - Letters that lie within a particle in one line, and within a particle or listed suffixes in the
     other, are never a rhyme by themselves.
6. A particle is never cut to make a rhyme, and a listed root is never cut into when setting aside
   shared suffixes could leave it whole.
7. Whether two lines rhyme, and on what, doesn't depend on which comes first.
8. No line or poem is lost or counted twice, unless I'm told why its file was left out. Each line
   that would be verse is either in exactly one poem or listed once by `guesses`. Each poem is in
   the index once, and in just its own poet's profile, even where a file has several.
9. Each poem has the meter, pauses, rhymes and form that its remaining verse would have alone in a
   file, and line numbers are those of the file as sent.
10. A list of names changes only whom a poem is credited to, never its title, meter, pauses, rhymes
    or form.
11. In decoded text, U+FEFF, U+200B, U+200E and U+200F never change an answer. That goes for poems
    and both kinds of list, with or without `--as-sent`.

## Other rules
Reading
- Hidden files and folders, and links to folders, are passed over in a folder. A name is hidden if
  it begins with just one dot, so "...ve aşk.txt" is read. A file that's reached twice is read once.
  A link to a file outside the folder is left out, as "access is denied".
- A copy of another file is read as a poem of its own.
- A label may be on any line, and an empty one counts for nothing. `Baslik:`, `BASLIK:` and `Sair:`
  are labels too, but `SAIR:` and `ŞAIR:` aren't, since their I is dotless.
- `Yazan:` is no label. Marks around a label's name don't count, so `— Şair: …` is one.
- Without `--as-sent`, a file is left out if it isn't UTF-8, has no verse, or gives a second title
  or poet. A title or a signature with no label is counted as verse.
- Without it, a file with ý, þ, ð, Ý, Þ or Ð outside its notes is left out as wrongly converted,
  with the first such line's number. That goes for labels too, and for a y with a loose acute
  accent, and it's the reason that's given even if the file also has no verse or a second label.
- UTF-8 that was encoded twice (`BaÄŸa`) isn't noticed, and is read as it stands. A `…` that was
  converted as Latin-1 breaks its line in two.
- A word processor's soft line break ends a line, and counts in the lines' numbers, unless it's
  beside a real one.
- A line with no vowel, such as `* * *` or `2.`, counts as blank. So does one whose only letters are
  the capitals I, V and X, such as `II.`, but not `ii.`, `İİ.` or `XLI.`. In a double-spaced poem,
  it takes a wider gap to begin a stanza, and a note with a blank line on each side makes one.

Words and letters
- Words end at spaces and at `, . ; : ! ? … — /`, and not at an apostrophe, a hyphen, an en dash or
  a bracket, so "gel–yar" is one word. The apostrophes are `' ’ ʼ ‘ ´`.
- Digits have no syllables, and an abbreviation has only the vowels that are written.
- A word goes on past `. ! ? …` if one of `' ’ ʼ )` or a closing quote comes next, as in Prof.'un
  and “ah!”ları, or one of `" ‘ ´` and then a small letter. So `dedi."gel"` is one word, and
  `Prof.‘UN` is two.
- A word goes on past `. , : /` between two digits of any script, as in 9.05'te.
- Single letters with dots between them are one word with an apostrophe and letters of either case
  that follow, as in A.Ş.'de, A.Ş'de and A.Ş.‘DE. With a space or with no suffix they're two, as in
  `A. Ş.'de`, `A.Ş.` and `A.Işık`. A letter isn't single if it follows a letter and an apostrophe
  (İZMİR'E.O'NU), or if it's a small one between a hyphen or an apostrophe and a capital
  (gül-i.O'nu).
- Accents outside the Turkish alphabet are ignored, so â, î and û are a, i and u. Î and Í are the
  capitals of î and í, so they are i too. A ligature such as ﬁ is read as its letters.
- In matching names, and sorting names or titles, Turkish case, such accents and apostrophes count
  for nothing. Anything else that Unicode calls punctuation counts as a space, and a symbol, such as
  `+` or `~`, for nothing. So `Nef'î` is `Nefi`, and `Yılmaz-Kaya` is `Yılmaz Kaya`, but it takes a
  list to make it `Yılmazkaya`.
- Numbers are sorted digit by digit, so `Mani 10` comes before `Mani 2`.

Reading with `--as-sent`, or for `guesses`
- A file can't be read if it has half a UTF-16 character, or a byte that stands for nothing in
  Windows-1254. That goes for its notes too.
- A y with a loose acute accent is read as ı, like ý. A file's name is printed as it is.
- A divider may mix `-`, `=` and `_`, and have spaces around it but not in it. The line above it is
  empty if it has only spaces, but not if it's a note, an empty label or `* * *`.
- The first part with a label but no verse is reported by its first label's line, even if it's the
  only part.
- Poems that tie in the index go by their file's name, and then keep their order in the file.
- A poem that takes its file's poet gets the first spelling in the file, or the list's if `--names`
  has that poet.
- A title, and a first and a last stanza of names and dates, are set aside all together or not at
  all. Which lines are names or dates, and which stanzas are first and last, is judged by the poem
  as it was sent, with its title's line among the "other lines".
- A date's digit may be of any script. A name's words end where a verse's do, so "A.Işık" has two,
  and marks before a word's first letter are passed over. They stay in the text, as in "— Ali Işık".
- A date with no vowel, such as 12.05.2019, is blank, so `guesses` doesn't list it.

Lists
- A list of suffixes or names is wrong if it can't be read as UTF-8, even with `--as-sent`.
- A list of names is wrong if a line hasn't exactly one `=`, or a name has no letter, as in
  `Can Er =`. The first such line is reported. Failing that, the first line that gives a name its
  second poet is reported, as `Ayşe = Garip` or `Garip = Dertli` does after `Ali = Garip`.
- A list's lines end and are numbered as a poem's are, and spaces around them don't count. In a list
  of names, a `#` later in a line begins no note, and a comma before `=` is part of the poet's name.
- A name may be given to the same poet more than once.
- ý, þ and ð in a list are taken as they're written, even with `--as-sent`.
- Of two `--names`, only the last counts.
- If both lists are wrong, only the suffix list is reported. `suffixes` reads neither.

Pauses
- A line that's an exception to the meter or to the pauses gets no pause marks.
- The customary patterns are tried first. Then comes a mix of 4+3 and 3+4, of 4+4 and 5+3, or of 6+5
  and 4+4+3, and then any split in two whose parts have at least two syllables.
- Where just as many lines fit, 3+3+3 comes before 6+3, and 4+4+5 before 8+5.

Rhyme
- A suffix is set aside only when both lines have it. So "dağlar" rhymes with "bahar" and not with
  "bağda", and "sevda" rhymes with "o da". A word that's only spelled like a suffix, and is no
  particle, rhymes like any other: "yan" with "dayan", and "sen" with "san".
- The built-in list has -ysam, -ysan, -ysak, -yalım and -yabil, so their y doesn't rhyme. It lacks
  -m and -nı, since they would cut too many roots, such as akşam. So "annem" rhymes with "babam" on
  -m, unless a list of your own has it.
- The forms of one suffix, such as -lar and -ler, count as the same. A likeness that lies wholly
  within two different suffixes is no rhyme.
- Lines whose readings disagree get no rhyme, which keeps rules 5 to 7. That takes a list of your
  own in which one suffix's forms differ in length. Two readings can then tie, or the one that
  README.md's rule takes can cut a root that another leaves, or rhyme on a letter that another sets
  aside.
- A suffix that's joined in one line and a particle in the other counts as a repeated word, and is
  shown as each line writes it. So "o gülde" after "o gül de" is a refrain. It comes off any word
  but a listed root, so against "gelir mi", "kalemi" is read as kale-mi.
- A word never rhymes with itself, even where one line loses a particle from it, so "bahçede" and
  "bahçede de" don't rhyme.
- Digits are ignored, so "Sene 1918" after "Sene 1915" is a refrain.
- Lines that share only a redif get different letters. A pun on one spelling (cinas) counts as a
  repeated word.
- A line takes the letter of its strongest match among the six lines before it in its stanza. If it
  has none, and is one of its stanza's first six, the last six of the previous stanza are tried.
  Across stanzas, a half rhyme counts only for the rhyme that closes them, and that rhyme is tried
  first.
- A half rhyme with no redif is weak, and any other rhyme, or a refrain, is strong. In a stanza of
  four lines, the last ignores its weak matches within the stanza if the second and third each have
  a strong match above them there, and it has one with the last line of the stanza before or after.
  So "gelir, bilir, kalır, var" is aaab beside a stanza that closes on "kar". It's aaaa alone, or as
  part of a longer stanza, as in a poem with no blank lines.
- Whatever the rules above say, a line that comes again word for word keeps its letter, however far
  back it was. If its rhyme has taken a new letter since, the whole rhyme goes back to the old one,
  provided that the line that began it rhymes with the repeated line.
- After z, the letters are a2, b2 and so on.
- A profile counts redifs as they're spelled, so -lar and -ler are two. It takes the later line's
  spelling in each pair, and leaves out a redif that follows no rhyme.
- Favorites are ranked by the poems that use them, then by uses, then in Turkish order.

Forms
- A poem has the form that the most of its quatrains or couplets follow, if that's more than half.
  `--share` doesn't change this. Longer stanzas are cut into fours or twos. What's left over
  follows no form, but a last odd line counts toward a monorhyme if the line before it does too.
- A five-line stanza is cut in the same way, but none of its three parts counts as a rhymed couplet.
- In a koşma, a semai or gazel rhyme, closing lines that only repeat their last word still count.
- A monorhyme whose first line doesn't rhyme gets another form, so `ab bb bb bb` is rhymed couplets.
