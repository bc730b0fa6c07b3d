Başlık: Bolu Beyi'ne
Şair: Köroğlu

Benden selam olsun Bolu Beyi'ne
Çıkıp şu dağlara yaslanmalıdır
Ok gıcırtısından kalkan sesinden
Dağlar seda verip seslenmelidir

Düşman geldi tabur tabur dizildi
Alnımıza kara yazı yazıldı
Tüfek icat oldu mertlik bozuldu
Eğri kılıç kında paslanmalıdır
