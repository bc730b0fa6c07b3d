Başlık: İlim İlim Bilmektir
Şair: Yunus Emre

İlim ilim bilmektir
İlim kendin bilmektir
Sen kendini bilmezsin
Ya nice okumaktır

Okumaktan mana ne
Kişi Hakk'ı bilmektir
Çün okudun bilmezsin
Ha bir kuru emektir
