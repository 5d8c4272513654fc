test "a boolean is a word, in any case, and never a number or nothing" {
  expect Kind.boolean.parse(each("true", "TRUE", "Yes")) == :boolean(true)
  expect Kind.boolean.parse(each("false", "False", "no")) == :boolean(false)
  expect Kind.boolean.parse(each("", "0", "1", "n")) is none
  expect Kind.boolean.parse(each("y", "t", "f", "on", "off", "none", "null", "n/a", "-")) is none
}

test "a date has to exist, and dates are in calendar order" {
  expect Kind.date.parse(each("2027-02-29", "2027-1-5", "05/01/2027", "2027-01-05x")) is none
  earlier = Kind.date.parse("2026-12-31")?.position() else panic("that's a date")
  expect Kind.date.parse("2027-01-01")?.position() == earlier + 1
}

test "a choice has to be spelled exactly" {
  zone = Kind.choice(Set.of(["home", "world"]))
  expect zone.parse("home") == :text("home")
  expect zone.parse("Home") is none
  expect zone.description() == "one of home, world"
}
