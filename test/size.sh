#!/bin/sh
# Runs each command of the built program on far more than a circle would write.
set -eu

# 2,000 koşmas of 20 lines, by 50 poets.
mkdir circle
awk 'BEGIN {
  split("dağlar bağlar çağlar,güller teller yeller,yaşım başım taşım", rhymes, ",")
  for (n = 0; n < 2000; n++) {
    file = "circle/" n ".txt"
    print "Başlık: Şiir " n "\nŞair: Ozan " n % 50 > file
    for (stanza = 0; stanza < 5; stanza++) {
      split(rhymes[(n + stanza) % 3 + 1], ends, " ")
      print "" > file
      for (line = 1; line <= 3; line++) print "Yine bahar geldi açıldı " ends[line] > file
      print "Bu garip gönlümde bitmeyen " (stanza % 2 ? "sızı" : "yazı") > file
    }
    close(file)
  }
}'
"$PROGRAM" index circle > out
grep -q '^koşma (.*: 2,\{0,1\}000 poems' out
"$PROGRAM" poets circle > out
[ "$(grep -c ': 40 poems, 800 lines' out)" = 50 ]
"$PROGRAM" poem circle > out
[ "$(grep -c 'Pauses:  6+5 (20 of 20 lines)' out)" = 2000 ]

# One very long stanza, two very long lines, and two very long words.
mkdir long
awk 'BEGIN { for (n = 0; n < 25000; n++) print "Karlı dağlar\nYeşil bağlar" }' > long/stanza.txt
awk 'BEGIN {
  for (n = 0; n < 100000; n++) printf "gül%s", n == 49999 ? "\n" : " "
}' > long/lines.txt
awk 'BEGIN {
  printf "dağ"; for (n = 0; n < 50000; n++) printf "lar"
  printf "\nbağ"; for (n = 0; n < 50000; n++) printf "lar"
}' > long/words.txt
for command in poem index poets; do "$PROGRAM" $command long > $command; done
grep -q '4 syllables (50000 of 50000 lines)' poem
grep -q 'Pauses:  25000+25000' poem
grep -q -- '-ağ (full)  -larlar' poem

# Very long words whose suffixes can be read in many ways: after a root, after a long run of
# consonants, and against as many particles or just one.
mkdir chains
awk 'function times(text) { for (n = 0; n < 50000; n++) printf "%s", text > file }
BEGIN {
  file = "chains/root.txt"
  printf "mevsim" > file; times("imi"); printf "\nzalim" > file; times("imi")
  file = "chains/consonants.txt"
  times("dd"); printf "ağ" > file; times("lardayım")
  printf "\n" > file; times("bb"); printf "ağ" > file; times("lardayım")
  file = "chains/particles.txt"
  printf "gönül" > file; times("de"); printf "\ngül" > file; times(" de")
  file = "chains/question.txt"
  times("dd"); printf "ağ" > file; times("lısın"); printf "ız\nvar mısınız" > file
}'
timeout 30 "$PROGRAM" poem chains > out
grep -q -- '-im (full)  -imiimi' out
grep -q -- '-ağ (full)  -lardayımlardayım' out
grep -q -- '-ül (full)  de de' out
grep -q 'var mısınız  *b$' out

# As they might be sent: 10,000 signed manis in one file in Windows-1254, 20,000 poems with only
# their labels between them, and the long files above.
LC_ALL=C awk 'BEGIN {
  for (n = 0; n < 10000; n++) {
    print "Ba\360\n\nBa\360a girdim \374z\374me\n\307ubuk batt\375 g\366z\374me"
    print "\307ubuk seni keserim\nY\342r g\366r\374nd\374 g\366z\374me\n"
    print "Ali I\376\375k\nSivas " n "\n\n---"
  }
}' > notebook.txt
timeout 30 "$PROGRAM" index notebook.txt --as-sent > out
grep -q '^mani (.*: 10,\{0,1\}000 poems' out
timeout 30 "$PROGRAM" poets notebook.txt --as-sent > out
grep -q '^Ali Işık: 10,\{0,1\}000 poems, 40,\{0,1\}000 lines' out
timeout 30 "$PROGRAM" guesses notebook.txt > out
grep -q '^SET ASIDE (30,\{0,1\}000 lines)' out

awk 'BEGIN { for (n = 0; n < 20000; n++) print "Baþlýk: Dað\ngel\nkal" }' > labels.txt
timeout 30 "$PROGRAM" poem labels.txt --as-sent > out
[ "$(grep -c '^Dağ, by .*labels.txt:' out)" = 20000 ]

timeout 30 "$PROGRAM" poem long --as-sent > out
cmp out poem

# A list of 50,000 lines that gathers the circle's 50 names under 5 poets, and one with 50,000 names
# on a line.
awk 'BEGIN { for (n = 0; n < 50000; n++) print "Üye " n % 5 " = Ozan " n }' > names.txt
timeout 30 "$PROGRAM" poets circle --names names.txt > out
[ "$(grep -c '^Üye [0-4]: 400 poems' out)" = 5 ]

awk 'BEGIN {
  printf "Garip = "; for (n = 0; n < 50000; n++) printf "Ozan %d, ", n
  print "ALİ IŞIK"
}' > names.txt
timeout 30 "$PROGRAM" poets notebook.txt --as-sent --names names.txt > out
grep -q '^Garip: 10,\{0,1\}000 poems, 40,\{0,1\}000 lines' out

# 100,000 initials with a suffix and without one, as many apostrophes in a word, and 20,000 poems
# that were joined with their byte order marks.
mkdir marks
awk 'function times(text) { for (n = 0; n < 100000; n++) printf "%s", text > file }
BEGIN {
  file = "marks/suffix.txt"
  times("A."); print "’de" > file; times("E."); print "’de" > file
  file = "marks/bare.txt"
  times("A."); print "" > file; times("E.")
  file = "marks/apostrophes.txt"
  times("a’"); times("’"); times("A.B’de-")
}'
timeout 30 "$PROGRAM" index marks > out
grep -q ' 100001  .*suffix.txt' out
grep -q ' 100000 (50000+50000) .*bare.txt' out

LC_ALL=C awk 'BEGIN {
  for (n = 0; n < 20000; n++) print "\357\273\277Title: Ay\ng\342\200\213el\nkal"
}' > joined.txt
timeout 30 "$PROGRAM" poem joined.txt --as-sent > out
[ "$(grep -c '^Ay, by .*joined.txt:' out)" = 20000 ]
