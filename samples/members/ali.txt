Dere Boyu

Dere boyu saz olur
Gül açılır yaz olur
Ben yarime gül demem
Gülün ömrü az olur

---

Kaşların

Kaşların ok dedikçe
Kirpiğin çok dedikçe
Pek mi gönlün büyüdü
Sen gibi yok dedikçe

Garip Ali
