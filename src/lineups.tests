fn entry(
  advertiser: Name,
  category: Name,
  length: Length = 30,
  number: names.SpotNumber = 1,
) -> Entry {
  Entry { spot: SpotId { contract: advertiser, number }, advertiser, category, length }
}

fn advertisers(break_length: Length, candidates: [Entry]) -> Text {
  fill(break_length, candidates).entries.map(each => "{each.advertiser}").join(" ")
}

test "a break is filled to the second, passing over a spot that's too long" {
  candidates = [entry("ford", "cars"), entry("coke", "soda", 31), entry("visa", "cards")]
  expect advertisers(60, candidates) == "ford visa"
  expect advertisers(59, candidates) == "ford"
  expect advertisers(29, candidates) == ""
  expect advertisers(60, []) == ""
}

test "rivals share a break only with something between them" {
  candidates = [entry("ford", "cars"), entry("fiat", "cars"), entry("coke", "soda")]
  expect advertisers(90, candidates[..2]) == "ford"
  expect advertisers(60, candidates) == "ford coke"
  expect advertisers(90, candidates) == "ford coke fiat"
}

test "a rival that had to wait for a separator still comes before less urgent spots" {
  candidates = [
    entry("ford", "cars"),
    entry("fiat", "cars"),
    entry("coke", "soda"),
    entry("visa", "cards"),
  ]
  expect advertisers(90, candidates) == "ford coke fiat"
}

test "a spot goes earlier in the list if a rival is last" {
  candidates = [entry("coke", "soda"), entry("ford", "cars"), entry("fiat", "cars")]
  expect advertisers(90, candidates) == "fiat coke ford"
}

test "an advertiser doesn't compete with itself" {
  expect advertisers(60, [entry("ford", "cars"), entry("ford", "cars", number: 2)]) == "ford ford"
}

test "a list stops at its most entries" {
  candidates = List.filled_by(max_entries + 1, i => entry("ford", "cars", 1, i + 1))
  expect fill(3_600, candidates).entries.size == max_entries
}
