# Reviews

## 2027-01-07, at e34dd72
I read the code and its claims, and ran the built program on: odd and wrong lists of names, names
spelled many ways, headings and signatures, old encodings, files joined or cut short, links, pipes,
file names that aren't UTF-8, a saved report, 60 pairs of line endings, and the limits that
README.md and NOTES.md name. 12,000 random files gave no panic, each was indexed or reported once,
and `--names` changed only the poets. 30,000 poems in one file, with 30,000 names, took about 1 s.

Below, MANI stands for the four lines of verse in samples/halk/bag.txt.

### Bugs, worst first
Each gives exit code 0 and no warning.

**1. Names that differ only in punctuation are taken for two poets.**
- Input: two files with MANI, labeled `Şair: Ayşe Yılmaz-Kaya` and `Şair: Ayşe Yılmaz Kaya`. Run
  `poets` on them, with or without `--names` and the list `Ayşe Yılmaz Kaya = Dertli`.
- Right: one profile of 2 poems. NOTES.md says "Two names are one poet if they differ only in
  Turkish case, punctuation or such accents", and README.md says names match "whatever their Turkish
  case or punctuation".
- Got: two profiles of 1 poem each. Likewise a listed `Kul Garip` misses `Kul-Garip`, a listed
  `Ali Işık (Garip)` misses `Ali Işık(Garip)`, and `Ali,Işık` and `Ali, Işık` get two profiles.

**2. A note or a `Title:` label becomes verse when files with byte order marks are joined.**
- Input: two files in UTF-8 with a byte order mark, as Windows editors may save them. One has
  `# Anneme`, `Başlık: Bağ` and MANI, and the other `# Babama`, `Başlık: Üzüm` and MANI. Run
  `cat 1.txt 2.txt > a.txt`, and then `poem a.txt --as-sent`.
- Right: two manis, aaba, as the two files give apart. The mark can't be seen in an editor, and by
  README.md a line that begins with `#` is a note.
- Got: `# Babama` is a fifth line of Bağ, which is "other metered verse", aabac, with the exception
  "line 7: 3 syllables, not 7". If the second file begins with `Title: Ay`, that line is verse too,
  and without `--as-sent` two titled poems pass as one. In two joined lists of names, the note
  `# Ali Işık = Garip Ali` is obeyed, and gives a profile to "# Ali Işık".

**3. A pause falls inside a word after a straight quote that was opened on an earlier line.**
- Input: `poem` on these two lines.

      Dedi bana "Yandım of,
      Bittim of, ah!"larıyla

- Right: `Bittim of, | ah!"larıyla` and "4+3 or 3+4", as the same lines get with “ and ”. SPEC.md
  says a pause is never inside a word, and NOTES.md that a word goes on past `!` and a closing
  quote.
- Got: `Bittim of, ah! | "larıyla`, and "Pauses: 4+3 (2 of 2 lines)".

### For the owner to decide
I saw each of these. They follow the rules as written, or no rule covers them, but they could
mislead an editor. None gives a warning.

Named in README.md or NOTES.md:
- **The wrong poet, with `--as-sent`.** A poem with a bare `Dertli` under it goes to Ali Işık if he
  signed the file's other poem, even with `Ayşe Yılmaz = Dertli` listed, and `guesses` shows nothing
  for it. Should a listed name count as a signature, and should `guesses` show a poet taken from the
  file? Also, the dedication `Sevgili Anneme` wins over the signature `Ali Işık`. The signature
  `Ali Işık`, `12.05.2019`, `Sivas Divriği`, on three lines, credits Sivas Divriği. A `Şair:` above
  a second poem's `Başlık:` goes to the first poem, if that has no poet.
- **A wrong title or form, with `--as-sent`.** A mani signed `Ali Rıza Karaca` (7 syllables) is
  other metered verse. A double-spaced one with a title and a signature is free verse. A poet's name
  on the first line is the title. A title above a blank line and `---` is a poem of its own. Two
  signed poems with `* * *` between them are one, by the second poet.
- **Lists that miss.** `Ali Işık = Garip Ali # mahlas` doesn't match Garip Ali. A listed `Ali Iþýk`
  doesn't match the same spelling in a poem that's read with `--as-sent`.
- **Poems missed or added.** A link to a folder and a poem saved as .rtf are passed over. A report
  that's saved as .txt among the poems is indexed as free verse.
- **Other old encodings.** With `--as-sent`, a mani in Mac Turkish is misread and loses its meter.
- **Lost rhymes and pauses.** "kereviz / yemeyiz / severiz" don't rhyme, so samples/halk/mani.txt is
  other metered verse. A mani that puns on "bağlar" is abcd. `Bağa girdim–üzüme`, with an en dash,
  costs MANI its pauses.
- **False rhymes, despite rules 5 and 8.** "ev miymişim / dağ mıymışım" and "ev miyse / dağ mıysa"
  rhyme on -y, though those words are all listed suffixes. So does "arayış / yürüyüş", and "annem /
  babam" rhymes on -m. "kalemi / lale mi" cuts the listed root kalem, to rhyme on -ale.

Not named there:
- Verse such as `— Şair: seni keserim` is a label, despite its dash. The line leaves the poem, which
  is credited to "seni keserim", and `guesses` doesn't list it.
- UTF-8 that was encoded twice (`BaÄŸa girdim Ã¼zÃ¼me`) is accepted, and MANI loses its meter.
- In an old Windows file that was converted as Latin-1, `--as-sent` mends ý, þ and ð, but takes `…`
  for a line break. One `…` within a line makes MANI free verse.
- With `--as-sent`, the signature `Yazan: Ali Işık` is a poet called "Yazan: Ali Işık".
- With `--names A --names B`, list A is ignored.
