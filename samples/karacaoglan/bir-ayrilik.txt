Başlık: Bir Ayrılık Bir Yoksulluk Bir Ölüm
Şair: Karacaoğlan

Vara vara vardım ol kara taşa
Hasret ettin beni kavim kardaşa
Sebep ne gözden akan kanlı yaşa
Bir ayrılık, bir yoksulluk, bir ölüm

Nice sultanları tahttan indirdi
Nicesinin gül benzini soldurdu
Nicelerin gelmez yola gönderdi
Bir ayrılık, bir yoksulluk, bir ölüm

Karac'oğlan der ki kondum göçülmez
Acıdır ecel şerbeti içilmez
Üç derdim var birbirinden seçilmez
Bir ayrılık, bir yoksulluk, bir ölüm
