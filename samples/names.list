# Üyeler
Ali Işık = Garip Ali, A. Işık
Ayşe Yılmaz = Dertli
