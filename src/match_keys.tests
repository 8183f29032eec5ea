test "one name is known however it's typed" {
  name = each(
    "José O'Brien",
    "  JOSE   OBRIEN ",
    "O’Brien, Jose\u{301}",
    "Dr. Jose P. O'Brien",
    "Ｊｏｓｅ\u{a0}O\u{200b}Brien",
  )
  expect of_name(name) == "jose obrien"
}

test "a hyphen is a space, and ß is ss" {
  expect of_name("Anne-Marie Strauß") == of_name("anne marie STRAUSS")
}

test "different names stay different" {
  (a, b) = each(
    ("J. Smith", "K. Smith"),
    ("Al Diaz Jr.", "Al Diaz Sr."),
    ("王 小明", "李 小明"),
    ("Иван Петров", "Иван Попов"),
  )
  expect of_name(a) is some(key) and of_name(b) is some(other) and key != other
}

test "a name with no words has no key" { expect of_name(each("?", "-- --", "Mr.")) is none }

test "one address is known however it's typed" {
  expect of_email(each("Ann.Lee@Acme.com", " ann.lee+expo@acme.com\n")) == "ann.lee@acme.com"
  expect of_email(each("Ann.Lee@gmail.com", "annlee+a+b@googlemail.com")) == "annlee@gmail.com"
  expect of_email("+a@acme.com") != of_email("+b@acme.com")
}

test "what isn't an address has no key" {
  expect of_email(each("", "n/a", "ann@", "@acme.com", "a@b@acme.com", "ann lee@acme.com")) is none
}

test "one North American number is known however it's typed" {
  phone = each(
    "(415) 555-0100",
    "1-415-555-0100",
    "+1 415.555.0100",
    "(+1) 415 555 0100",
    "001 415 555 0100",
    "４１５ ５５５ ０１００",
  )
  expect of_phone(phone, home: 1) == "+14155550100"
}

test "one British number is known from at home and abroad" {
  expect of_phone(each("020 7946 0958", "+44 020 7946 0958"), home: 44) == "+442079460958"
  expect of_phone("011 44 20 7946 0958", home: 1) == "+442079460958"
  expect of_phone(each("+44 (0)20 7946 0958", "0044 20 7946 0958"), each(1, 44)) == "+442079460958"
}

test "an extension tells colleagues apart" {
  phone = each("415 555 0100 x12", "415 555 0100, Ext. 12", "4155550100#12")
  expect of_phone(phone, home: 1) == "+14155550100x12"
}

test "what isn't a phone number has no key" {
  expect of_phone(each("", "n/a", "1234", "x12345", "call 415 555 0100"), home: 1) is none
}

test "any text can be given, and no key is empty" (text: Text, home: CountryCode) {
  expect of_name(text) != "" and of_email(text) != "" and of_phone(text, home) != ""
}
