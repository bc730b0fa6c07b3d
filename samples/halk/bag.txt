Başlık: Bağa Girdim

Bağa girdim üzüme
Çubuk battı gözüme
Çubuk seni keserim
Yâr göründü gözüme
