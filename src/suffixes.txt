# Each line is one suffix, in all of its forms. When two lines of verse end in the same suffix, it
# is set aside before they are compared. If they are listed, the particles count as suffixes when
# they are written apart too. They are da, de and ki, and the four forms each of mı, mısın, mıyım,
# mıyız, mısınız, mıdır, mıydı, mıydım, mıydın, mıydık, mıydınız, mıydılar, mıymış, mıymışım,
# mıymışsın, mıymışız, mıymışsınız, mıymışlar and mıysa.

# Plural and possessive
lar ler
ım im um üm
ın in un ün
ı i u ü
sı si su sü
ımız imiz umuz ümüz
ınız iniz unuz ünüz
mız miz muz müz
nız niz nuz nüz

# Cases
a e
ya ye
yı yi yu yü
da de ta te
dan den tan ten
nın nin nun nün
la le
yla yle
ına ine una üne
ını ini unu ünü
ında inde unda ünde
ından inden undan ünden

# Persons, "to be" and questions
yım yim yum yüm
sın sin sun sün
ız iz uz üz
yız yiz yuz yüz
sınız siniz sunuz sünüz
dır dir dur dür tır tir tur tür
mı mi mu mü
mısın misin musun müsün
mıyım miyim muyum müyüm
mıyız miyiz muyuz müyüz
mısınız misiniz musunuz müsünüz
mıdır midir mudur müdür
mıydı miydi muydu müydü
mıydım miydim muydum müydüm
mıydın miydin muydun müydün
mıydık miydik muyduk müydük
mıydınız miydiniz muydunuz müydünüz
mıydılar miydiler muydular müydüler
mıymış miymiş muymuş müymüş
mıymışım miymişim muymuşum müymüşüm
mıymışsın miymişsin muymuşsun müymüşsün
mıymışız miymişiz muymuşuz müymüşüz
mıymışsınız miymişsiniz muymuşsunuz müymüşsünüz
mıymışlar miymişler muymuşlar müymüşler
mıysa miyse muysa müyse

# Tenses and moods
dı di du dü tı ti tu tü
dım dim dum düm tım tim tum tüm
dın din dun dün tın tin tun tün
dık dik duk dük tık tik tuk tük
ydı ydi ydu ydü
ydım ydim ydum ydüm
ydın ydin ydun ydün
ydık ydik yduk ydük
mış miş muş müş
ymış ymiş ymuş ymüş
ıyor iyor uyor üyor
mıyor miyor muyor müyor
acak ecek acağ eceğ
yacak yecek yacağ yeceğ
ar er
ır ir ur ür
maz mez
mam mem
sa se
sam sem
san sen
sak sek
ysa yse
ysam ysem
ysan ysen
ysak ysek
malı meli
abil ebil
yabil yebil
alım elim
yalım yelim
ayım eyim
yın yin yun yün

# Verbal nouns, participles and adverbs
ma me
mak mek
ış iş uş üş
yış yiş yuş yüş
ıp ip up üp
yıp yip yup yüp
arak erek
yarak yerek
ınca ince unca ünce
ken
yken
an en
yan yen
dığ diğ duğ düğ tığ tiğ tuğ tüğ

# Word building
lı li lu lü
sız siz suz süz
lık lik luk lük lığ liğ luğ lüğ
cı ci cu cü çı çi çu çü
ca ce ça çe
ki

# A line that begins with = lists roots, which are never cut. Most of these only look as if they
# ended in a suffix. A root with no vowel before its last letter is only recognized if it's here.
# The di and yi of diyor and yiyen need no entry.
= bu de ne o su şu ye
= acı ana anne ara ateş ayna baba bahar bahçe bayrak bela beden ceylan cihan çare çiçek dava deniz
= derd derman dere destan deva diken diyar dost dua duman dünya efkar ferman feryad fidan gece gölge
= güneş haber hava hazan hece heves hülya ırmak ihsan inad insan ince kader kalem kanad kara karar
= keder kervan kuru kuzu kuyu lale leyla mavi mekan mevla mevsim mezar meydan murad nazar nefes
= nehir nice noksan ömür ova para pınar rüya rüzgar sabır sarı sefer sevda sevgi sıla sine sultan
= şarkı şehir şiir tane tutsak türkü umman uyku vatan vefa yalan yaman yara yayla yemin yıldız yurd
= yuva yüce yüksek zalim zaman

# Unless they're listed, these are read as bu or o and a suffix, as in o-la-yım and o-muz.
= bul oda odun ol omuz otur oya oyun
