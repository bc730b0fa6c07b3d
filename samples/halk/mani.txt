Başlık: Maniler

Bahçelerde kereviz
Biz kereviz yemeyiz
Bize Sivaslı derler
Biz güzeli severiz

Şu dağlar olmasaydı
Çiçeği solmasaydı
Ölüm Allah'ın emri
Ayrılık olmasaydı
