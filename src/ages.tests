test "a band is a single year, a range or open-ended" {
  expect Band.read("7") == Band { first: 7, last: 7 }
  expect Band.read("5-9") == Band { first: 5, last: 9 }
  expect Band.read("05 – 09") == Band { first: 5, last: 9 }
  expect Band.read("60+") == Band { first: 60, last: 130 }
}

test "anything else isn't a band" {
  text = each("", "-", "+", "-5", "5-", "9-5", "1-2-3", "5-9+", "2.5", "131", "999", "unknown")
  expect Band.read(text) is none
}

test "a band's label reads back as the same band" (band: Band) {
  expect Band.read(band.label()) == band
}

test "two bands overlap when they share an age" (one: Band, other: Band) {
  var is_shared = false
  for age in 0..=max_age {
    if one.has(age) and other.has(age) { is_shared = true }
  }

  expect one.overlaps(other) == is_shared
}

test "common bands are given by their starting ages" {
  bands = read_bands("0,1, 5,18") else panic("these rise from 0")
  expect bands.map(band => band.label()) == ["0", "1–4", "5–17", "18+"]
}

test "starting ages have to rise from 0" {
  expect read_bands(each("", "5,10", "0,5,5", "0,10,5", "0,0", "0,131", "0,,5", "0-4")) is none
}

test "cuts are added to the starts, in any order and however often" {
  bands = read_bands("0,18,60") else panic("these rise from 0")
  expect cut_at(bands, []) == bands
  expect cut_at(bands, [130, 6, 0, 18, 5, 6]).map(band => band.label())
    == ["0–4", "5", "6–17", "18–59", "60–129", "130+"]
}
