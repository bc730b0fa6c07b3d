# Reviews

## 2027-01-07, at e34dd72
I read the code and its claims, and ran the built program on: odd and wrong lists of names, names
spelled many ways, headings and signatures, old encodings, files joined or cut short, links, pipes,
file names that aren't UTF-8, a saved report, 60 pairs of line endings, and the limits that
README.md and NOTES.md name. 12,000 random files gave no panic, each was indexed or reported once,
and `--names` changed only the poets. 30,000 poems in one file, with 30,000 names, took about 1 s.

Below, MANI stands for the four lines of verse in samples/halk/bag.txt.

### Bugs, worst first
Each gives exit code 0 and no warning.

**1. Names that differ only in punctuation are taken for two poets.**
- Input: two files with MANI, labeled `Şair: Ayşe Yılmaz-Kaya` and `Şair: Ayşe Yılmaz Kaya`. Run
  `poets` on them, with or without `--names` and the list `Ayşe Yılmaz Kaya = Dertli`.
- Right: one profile of 2 poems. NOTES.md says "Two names are one poet if they differ only in
  Turkish case, punctuation or such accents", and README.md says names match "whatever their Turkish
  case or punctuation".
- Got: two profiles of 1 poem each. Likewise a listed `Kul Garip` misses `Kul-Garip`, a listed
  `Ali Işık (Garip)` misses `Ali Işık(Garip)`, and `Ali,Işık` and `Ali, Işık` get two profiles.

**2. A note or a `Title:` label becomes verse when files with byte order marks are joined.**
- Input: two files in UTF-8 with a byte order mark, as Windows editors may save them. One has
  `# Anneme`, `Başlık: Bağ` and MANI, and the other `# Babama`, `Başlık: Üzüm` and MANI. Run
  `cat 1.txt 2.txt > a.txt`, and then `poem a.txt --as-sent`.
- Right: two manis, aaba, as the two files give apart. The mark can't be seen in an editor, and by
  README.md a line that begins with `#` is a note.
- Got: `# Babama` is a fifth line of Bağ, which is "other metered verse", aabac, with the exception
  "line 7: 3 syllables, not 7". If the second file begins with `Title: Ay`, that line is verse too,
  and without `--as-sent` two titled poems pass as one. In two joined lists of names, the note
  `# Ali Işık = Garip Ali` is obeyed, and gives a profile to "# Ali Işık".

**3. A pause falls inside a word after a straight quote that was opened on an earlier line.**
- Input: `poem` on these two lines.

      Dedi bana "Yandım of,
      Bittim of, ah!"larıyla

- Right: `Bittim of, | ah!"larıyla` and "4+3 or 3+4", as the same lines get with “ and ”. SPEC.md
  says a pause is never inside a word, and NOTES.md that a word goes on past `!` and a closing
  quote.
- Got: `Bittim of, ah! | "larıyla`, and "Pauses: 4+3 (2 of 2 lines)".

### For the owner to decide
I saw each of these. They follow the rules as written, or no rule covers them, but they could
mislead an editor. None gives a warning.

Named in README.md or NOTES.md:
- **The wrong poet, with `--as-sent`.** A poem with a bare `Dertli` under it goes to Ali Işık if he
  signed the file's other poem, even with `Ayşe Yılmaz = Dertli` listed, and `guesses` shows nothing
  for it. Should a listed name count as a signature, and should `guesses` show a poet taken from the
  file? Also, the dedication `Sevgili Anneme` wins over the signature `Ali Işık`. The signature
  `Ali Işık`, `12.05.2019`, `Sivas Divriği`, on three lines, credits Sivas Divriği. A `Şair:` above
  a second poem's `Başlık:` goes to the first poem, if that has no poet.
- **A wrong title or form, with `--as-sent`.** A mani signed `Ali Rıza Karaca` (7 syllables) is
  other metered verse. A double-spaced one with a title and a signature is free verse. A poet's name
  on the first line is the title. A title above a blank line and `---` is a poem of its own. Two
  signed poems with `* * *` between them are one, by the second poet.
- **Lists that miss.** `Ali Işık = Garip Ali # mahlas` doesn't match Garip Ali. A listed `Ali Iþýk`
  doesn't match the same spelling in a poem that's read with `--as-sent`.
- **Poems missed or added.** A link to a folder and a poem saved as .rtf are passed over. A report
  that's saved as .txt among the poems is indexed as free verse.
- **Other old encodings.** With `--as-sent`, a mani in Mac Turkish is misread and loses its meter.
- **Lost rhymes and pauses.** "kereviz / yemeyiz / severiz" don't rhyme, so samples/halk/mani.txt is
  other metered verse. A mani that puns on "bağlar" is abcd. `Bağa girdim–üzüme`, with an en dash,
  costs MANI its pauses.
- **False rhymes, despite rules 5 and 8.** "ev miymişim / dağ mıymışım" and "ev miyse / dağ mıysa"
  rhyme on -y, though those words are all listed suffixes. So does "arayış / yürüyüş", and "annem /
  babam" rhymes on -m. "kalemi / lale mi" cuts the listed root kalem, to rhyme on -ale.

Not named there:
- Verse such as `— Şair: seni keserim` is a label, despite its dash. The line leaves the poem, which
  is credited to "seni keserim", and `guesses` doesn't list it.
- UTF-8 that was encoded twice (`BaÄŸa girdim Ã¼zÃ¼me`) is accepted, and MANI loses its meter.
- In an old Windows file that was converted as Latin-1, `--as-sent` mends ý, þ and ð, but takes `…`
  for a line break. One `…` within a line makes MANI free verse.
- With `--as-sent`, the signature `Yazan: Ali Işık` is a poet called "Yazan: Ali Işık".
- With `--names A --names B`, list A is ignored.

## 2027-01-07, at cb31cdd
The code is as it was for the review above, so I looked where that one didn't: schemes and forms of
whole poems, well-known poems, numbers and abbreviations in verse, odd spaces and control
characters, the options' limits, suffix lists of one's own, folders that overlap or are 300 deep,
and output to a full disk. On 4,000 generated poems, at three shares, `poem`, `index` and `poets`
agreed on forms, meters and exceptions, and the files' order didn't matter. A poem of 9 MB took
under 3 s and about 550 MB. I didn't try locked files, or a file that changes while it's read.

### Bugs, worst first
Each gives exit code 0 and no warning.

**1. A pause falls inside a time, a number or an abbreviation that has a suffix.**
- Input: `poem` on these two lines.

      Sabah saat 9.05'te durdu
      Bütün millet ağlıyor

- Right: `Sabah saat | 9.05'te durdu`. SPEC.md and rule 4 say a pause is never inside a word.
  NOTES.md lets a word end at `.` and `:`, but 9.05'te is one word to any reader.
- Got: `Sabah saat 9. | 05'te durdu`. Likewise `09: | 05'te` and `Geçti artık 1. | 000'lerce gün`.
  With `Çalıştı A.Ş.'de oğlum` as the first line, the pattern is wrong too: `Çalıştı A. | Ş.'de
  oğlum` and "4+3 (2 of 2 lines)", where `AŞ'de` gets "4+3 or 3+4". And `Gelmedi Prof.‘un kızı`,
  whose apostrophe is typed as ‘ or ´, gets `Prof. | ‘un`.

**2. A monorhyme gets another form if the one line that doesn't rhyme is its first.**
- Input: `poem` on this, with one word on each line and a blank line for each slash:
  `gece gül / bülbül sümbül / tül kül / gönül ödül`.
- Right: monorhyme, as it is with `gece` as the second line or the fourth. Seven of the eight lines
  have one rhyme, and by NOTES.md a poem has the form that the most of its couplets follow.
- Got: `ab bb bb bb`, "rhymed couplets (aa bb)". In tercets, `gece gül bülbül / sümbül tül kül /
  gönül ödül eylül` is `abb bbb bbb` and "free verse", but a monorhyme once `gece` and `gül` swap.

### For the owner to decide
I saw each of these. They follow the rules as written, or no rule covers them, but they could
mislead an editor. Only the last gives a warning.

- **A chance half rhyme can cost a regular koşma or semai its form.** This one closes on dağlar, var
  and kar, but var is matched with kalır on -r. It's `abab cccc dddc`, "other metered verse", and
  becomes a semai if its last two stanzas swap. Should the closing rhyme win over a half rhyme
  within the stanza?

      Yine aştı gurbet yolum     Gurbet elden haber gelir    Dinmez oldu gözüm yaşım
      Geldi geçti yine bahar     Halimi bir Mevla bilir      Dumanlıdır garip başım
      Kırıldı kanadım kolum      Gözüm yollarında kalır      Yastığımdır kara taşım
      Duman duman oldu dağlar    Yüreğimde bir yara var      Yollarıma yağıyor kar

- **So can one missed closing rhyme, if it comes early.** Five quatrains that close on bülbül, gece,
  tül, kül and gönül are other metered verse, but keep their koşma rhyme if gece closes the last. A
  gazel of seven couplets whose third misses the rhyme is other metered verse too, unless it's typed
  with no blank lines.
- **A refrain can decide the form.** MANI followed by the stanza `Aman aman gel bülbül`,
  `Bahçemizde açtı gül` is "rhymed couplets". So is a semai with those lines after each quatrain,
  whether or not they stand apart. MANI with its last line written twice is a monorhyme.
- **Singers' marks are verse.** `(x2)` after MANI's first and last lines gives `abca`, with the
  redif "-üme x". A line `Nakarat` under it gives `aabac`. Either way it's no longer a mani.
- **A first line can become the title.** With `--as-sent`, a double-spaced MANI that's signed with
  `Ali Işık` and `Sivas 2019`, single-spaced below a wider gap, is a poem of three lines called
  "Bağa girdim üzüme". `guesses` is the place to catch it.
- **Digits are ignored in rhymes and aren't sorted as numbers.** `Sene 1918` after `Sene 1915` is a
  refrain, and the index lists `Mani 10` before `Mani 2`.
- **Characters that can't be seen.** A zero-width space or a left-to-right mark before `#` makes a
  note verse. One zero-width space in place of a space costs MANI its pauses.
- **Advice for a programmer.** A link to a file outside its folder is rightly reported, but the
  editor is also told to change package.stet or use `Path.any_links`.
