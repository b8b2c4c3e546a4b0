expect parse("hello 1") == :hello(1)
expect parse("hello 16\r\n") == :hello(16)
expect parse("echo 2 7 1500 99") == :echo(2, Reading { boot: 7, micros: 1500 }, 99)
expect parse("catch 2 7 1500") == :caught(2, Reading { boot: 7, micros: 1500 })

test "a malformed frame isn't a request" {
  expect parse(each("", "hello", "hello 0", "hello 17", "hello -1", "hello 1 2")) is none
  expect parse(each("echo 1 7 1500", "echo 1 7 1.5 99", "echo 1 7 {(1 << 53) + 1} 99")) is none
  expect parse([0xff]) is none
}
