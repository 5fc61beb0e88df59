test whole_number {
  " 7255 "               => 7255
  "7,255"                => 7255
  "๗,๒๕๕"                => 7255
  "007"                  => 7
  "72,55"                => none
  "7.255"                => none
  "7 255"                => none
  "7255g"                => none
  "99999999999999999999" => none
}

test "a blank field is none, and one that's out of its range is a slip" {
  typed = Typed {
    texts: Map.of_pairs([(:before, "0"), (:dead, "0"), (:cracked, "-1"), (:after, " ")]),
  }

  expect typed.count(:dead) == 0 and typed.count(:infertile) is none and typed.grams(:after) is none
  expect typed.grams(:before) fails Slip { field: :before }
  expect typed.count(:cracked) fails Slip { field: :cracked }
}
