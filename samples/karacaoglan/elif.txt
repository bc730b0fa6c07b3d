Başlık: Elif
Şair: Karacaoğlan

İncecikten bir kar yağar
Tozar Elif Elif diye
Deli gönül abdal olmuş
Gezer Elif Elif diye

Elif'in uğru nakışlı
Yavru balaban bakışlı
Yayla çiçeği kokuşlu
Kokar Elif Elif diye
