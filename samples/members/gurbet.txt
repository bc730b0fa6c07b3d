Başlık: Gurbet
Şair: Dertli

Gurbet elden haber gelir
Halimi bir Mevla bilir
Gözüm yolda öyle kalır
Yüreğimde bir yara var

Dinmez oldu gözüm yaşım
Dumanlıdır bu garip başım
Yastığımdır kara taşım
Yollarıma yağıyor kar
