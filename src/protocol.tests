expect parse("hello 1") == :hello(1)
expect parse("hello 16\r\n") == :hello(16)

test "a malformed frame isn't a request" {
  expect parse(each("", "hello", "hello 0", "hello 17", "hello -1", "hello 1 2")) is none
  expect parse([0xff]) is none
}
