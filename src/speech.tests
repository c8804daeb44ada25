expect is_speakable("To run say time, press dots 1 2.")

expect not is_speakable(
  each("", "No stop", " Indented.", "A  b.", "A\tb.", "A | b.", "\u{1b}[31mRed.")
)

expect spoken_list(["a"]) == "a"
expect spoken_list(["a", "b"]) == "a and b"
expect spoken_list(["a", "b", "c"]) == "a, b and c"
