fn spelled(text: Str) -> Text { to_text(of(text)) }

test spelled {
  "IŞIK"                => "ışık"
  "İPEK"                => "ipek"
  "ÇĞÖŞÜ çğöşü"         => "çğöşüçğöşü"
  "Kâğıt, MİLLÎ, sükût" => "kağıtmillisükut"
  "Ankaraʼya 1923’te"   => "ankarayate"
}

test "a letter may be typed as a base and a mark" {
  expect spelled("I\u{307}s\u{327}i\u{307}") == "işi"
  expect spelled("Gu\u{308}l ha\u{302}l") == "gülhal"
}
