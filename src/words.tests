expect split_words("3/3 non-negotiable\nB/L, (1,500.5 kg)")
  == ["3/3", "NON-NEGOTIABLE", "B", "/", "L", ",", "(", "1,500.5", "KG", ")"]

expect split_words("1.CAFÉ-ቡና") == ["1", ".", "CAFÉ", "-", "ቡና"]
expect read_number_name("THREE") == 3

test "splitting into words drops nothing but spaces" (text: Text) {
  expect split_words(text).join("") == text.upper_ascii().words().list().join("")
}
