expect parse("/news/today") == Name { parts: ["news", "today"] }
expect parse("/") == Name { parts: [] }

test "a name begins with a slash, and has no empty part" {
  expect parse(each("", "news", "//", "/news/", "/news//today")) is none
}

test "a name prints as it was written" {
  text = each("/", "/a", "/a/b.c/été")
  expect parse(text)?.text() == text
}
