// The poems that the end-to-end tests share. Those that are typed here end with no line break.

// A semai with both labels.
pub const elif: [u8] = embed "../../samples/karacaoglan/elif.txt"

// Line 3 breaks the meter, and line 4 the pauses.
pub const uneven = """
  Akşam oldu döndüm eve
  Selam verdim yaşlı deve
  Kapıları açtım sessizce yâr
  Geldim Ankara'ya bugün
  Açmış güller dallarında
  Bülbül öter yollarında
  """

// A koşma as it was sent, with a bare title, name and date.
pub const annem = """
  Annem
  Ayşe Yılmaz

  Sabah erken kalkar yakar ocağı
  Sıcacıktır benim annem kucağı
  Dolaşır durmadan köşe bucağı
  Ellerin öpeyim canım annemin

  Saçına ak düşmüş yüzü çizgili
  Dilinde türküsü hep dert ezgili
  Her şeyi bilirdi ince sezgili
  Ellerin öpeyim canım annemin

  12 Mayıs 2019, Sivas
  """

// Six manis.
pub const baga_girdim = """
  Bağa girdim üzüme
  Çubuk battı gözüme
  Çubuk seni keserim
  Yâr göründü gözüme
  """

pub const su_daglar = """
  Şu dağlar olmasaydı
  Çiçeği solmasaydı
  Ölüm Allah'ın emri
  Ayrılık olmasaydı
  """

pub const kara_tas = """
  Kara taş kara kaldı
  Yüreğim yara kaldı
  Geçti güzelim yazlar
  Vuslat bahara kaldı
  """

pub const kaslarin = """
  Kaşların ok dedikçe
  Kirpiğin çok dedikçe
  Pek mi gönlün büyüdü
  Sen gibi yok dedikçe
  """

pub const dere_boyu = """
  Dere boyu saz olur
  Gül açılır yaz olur
  Ben yarime gül demem
  Gülün ömrü az olur
  """

pub const ay_dogdu = """
  Ay doğdu batmadı mı
  Elâ göz yatmadı mı
  Seni yaratan Allah
  Beni yaratmadı mı
  """

// Two stanzas of a semai. The first closes on var, which has a weak match with kalır.
pub const gurbet_elden = """
  Gurbet elden haber gelir
  Halimi bir Mevla bilir
  Gözüm yollarında kalır
  Yüreğimde bir yara var
  """

pub const dinmez_oldu = """
  Dinmez oldu gözüm yaşım
  Dumanlıdır garip başım
  Yastığımdır kara taşım
  Yollarıma yağıyor kar
  """

pub const with_escapes = "Başlık: a\u{1b}[2J\nbir\u{1b}[2J"

// Short poems of different forms, for generated circles.
pub table Verse | text: Str {
  couplet       | "gül\nbülbül"
  mani          | "gül\ntül\ntaş\nkül"
  free          | "gel\nsonbahar"
  metered       | "gel\ntaş"
}
