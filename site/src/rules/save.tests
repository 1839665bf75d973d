import ./helpers { calm }

test "a game reads back as it was saved" (seed: u64, sea: Sea) {
  var game = Save(seed)
  expect game.send(game.station(sea).seen(), Call { line: Codebook.starter().lines[0] }, calm)
  expect json.try_decode<Save>(json.encode(game)) == game
}

test "a saved game isn't read if a station is filed under another sea" {
  text = json.encode(Save(1))
  expect json.try_decode<Save>(text) is not none
  expect json.try_decode<Save>(text.replace(`"fog"`, `"gale"`)) is none
}
