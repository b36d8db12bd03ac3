import json

fn azimuth_of(text: Str) -> Int? { Bearing.read(text)?.azimuth() }

test "each way of writing a bearing means the same" {
  text = each(
    `N 45°30'05" E`,
    "N 45-30-05 E",
    "n45-30-5e",
    "N 45°30’05” E",
    "N 45° 30′ 05\u{2033} E",
    " North 45 degrees 30 minutes\n 5 seconds East ",
  )

  expect Bearing.read(text)?.text() == `N 45°30'05" E`
}

test "what can't be kept exactly, or isn't a bearing, is refused" {
  text = each(
    "",
    "N 45-30-15.5 E",
    "N 45.5 E",
    "N 45-30 E",
    "N 45-60-00 E",
    "N 45-00-60 E",
    "N 90-00-01 E",
    "N 91-00-00 E",
    "N -5-00-00 E",
    "N 4 5-00-00 E",
    "N 99999999999999999999-00-00 E",
    "E 45-00-00 N",
    "Nor 45-00-00 E",
    "N 45-00-00 Easterly",
    "N 45-00-00 E 10",
  )

  expect Bearing.read(text) is none
}

test "azimuths run clockwise from north" {
  expect azimuth_of("N 10-00-01 E") == 36_001
  expect azimuth_of("S 10-00-00 E") == 170 * 3600
  expect azimuth_of("S 10-01-00 W") == 190 * 3600 + 60
  expect azimuth_of("N 10-00-00 W") == 350 * 3600
  expect azimuth_of("N 00-00-00 W") == 0
  expect azimuth_of("N 90-00-00 E") == azimuth_of("S 90-00-00 E")
}

test "a bearing comes back from JSON just as it was" (bearing: Bearing) {
  expect json.decode<Bearing>(json.encode(bearing)) == bearing
}

test "every number of degrees, minutes and seconds reads back" {
  for degrees in 0..90 {
    for part in 0..60 {
      bearing = Bearing { pole: :south, degrees, minutes: part, seconds: 59 - part, side: :west }
      expect Bearing.read(bearing.text()) == bearing
    }
  }
}

test "no text makes the reader panic" (before: Text, after: Text) {
  _ = Bearing.read(before)
  _ = Bearing.read("N 45{before}30'15{after}")
}
