Annem
Ayşe Yılmaz

Sabah erken kalkar yakar ocağı
Sıcacıktır benim annem kucağı
Dolaşır durmadan köşe bucağı
Ellerin öpeyim canım annemin

Saçına ak düşmüş yüzü çizgili
Dilinde türküsü hep dert ezgili
Her şeyi bilirdi ince sezgili
Ellerin öpeyim canım annemin

12 Mayıs 2019, Sivas
