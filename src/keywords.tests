expect of("The lid's seal LEAKS, and it's 100% 'plastic'!")
  == ["lid", "seal", "leak", "100", "plastic"]

expect of("It is what it is.").is_empty()
expect of("The red ring, the bus") == ["red", "ring", "bus"]
expect of("CAFE\u{301}") == of("café")

test "the forms of a word share a stem" {
  forms = each(
    "leak leaks leaked leaking",
    "love loves loved loving",
    "chip chips chipped chipping",
    "battery batteries",
    "glass glasses",
    "fill fills filled",
    "speed speeds speeding",
  )
  expect Set.of(of(forms)).size == 1
}

test "a negated word differs from the word" {
  sentence = each("It doesn't leak.", "It doesn’t leak.", "It has never ever leaked.", "No leaks!")
  expect of(sentence) == ["not leak"]
}

test "a negation ends with its clause" {
  expect of("No, it leaks.") == ["not", "leak"]
  expect of("It shouldn't but it leaks.") == ["not", "leak"]
}

test "no keyword is empty" (text: Text) { expect of(text).all(keyword => not keyword.is_empty()) }
