import ./samples { mapping, scaling }

test "the first pair that fits applies, and no other" {
  colours = mapping([("blue", "navy"), ("blue", "cobalt"), ("navy", "black"), ("ink", "navy")])
  expect colours.up("blue") == "navy"
  expect colours.up("ink") == "navy"
  expect colours.down("navy") == "blue"
  expect colours.down("cobalt") == "blue"
  expect colours.down("black") == "navy"
}

test "a value with no pair on its own side passes unchanged" {
  colours = mapping([("blue", "navy")])
  expect colours.up("navy") is none and colours.up("Blue") is none
  expect colours.down("blue") is none
}

test "a number is rounded to the places of the side that it reaches, and other text passes" {
  cents = scaling("100", 2, 0)
  expect cents.up("12.505") == "1251"
  expect cents.down("1250") == "12.50"
  expect cents.up("free") is none and cents.down("1.") is none
}
