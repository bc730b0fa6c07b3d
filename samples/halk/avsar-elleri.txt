Başlık: Avşar Elleri
Şair: Dadaloğlu

Kalktı göç eyledi Avşar elleri
Ağır ağır giden eller bizimdir
Arap atlar yakın eder ırağı
Yüce dağdan aşan yollar bizimdir

Belimizde kılıcımız Kirmani
Taşı deler mızrağımın temreni
Hakkımızda devlet etmiş fermanı
Ferman padişahın, dağlar bizimdir

Dadaloğlu'm yarın kavga kurulur
Öter tüfek, davlumbazlar vurulur
Nice koç yiğitler yere serilir
Ölen ölür, kalan sağlar bizimdir
