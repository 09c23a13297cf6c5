test "a body is the rest of the line, exactly" {
  body = each("", "x", " two  spaces ", "tab\there", "é")
  expect parse("pub a - {body}") is :publish(sent) and sent.body == body
}

expect parse("pub a -") is :publish(sent) and sent.key is none and sent.body == ""
expect parse("pub a ann x") is :publish(sent) and sent.key == "ann" and sent.body == "x"

expect parse(
  each("", "PING", " ping", "ping x", "sub", "sub a b", "pub", "pub a")
) fails NotACommand {}

expect parse(
  each("join", "join g", "leave", "ack g 1", "status", "status g h")
) fails NotACommand {}

expect parse(concat(["pub a - ", [0xff]])) fails NotACommand {}

expect parse(each("sub ", "unsub a..b", "sub >.a")) fails Refusal.bad_pattern
expect parse(each("pub  a", "pub a.* - x")) fails Refusal.bad_subject
expect parse(each("join - a", "leave ", "ack a\tb")) fails Refusal.bad_group
expect parse("pub a  x") fails Refusal.bad_key
expect parse("pub a - x\ry") fails Refusal.bad_body
expect parse("pub a - {"x".repeat(max_body_size + 1)}") fails Refusal.bad_body

expect parse("ask 86400000 a -") is :ask(timeout, _) and timeout == 24h

expect parse(
  "ask {each("0", "-1", "+1", "1s", "86400001", "9".repeat(18), "9".repeat(19))} a -"
) fails Refusal.bad_number

expect parse("reply x yes") fails Refusal.bad_number

expect parse("work 1000000 g a b") is :join(_, patterns, some(1_000_000)) and patterns.size == 2

expect parse(
  "work {each("", "-1", "+1", "g", "1000001", "4294967296")} g a"
) fails Refusal.bad_number

expect parse(each("work", "work 1", "work 1 g")) fails NotACommand {}

expect parse("keep 0 g") is :keep(time, _) and time == 0s
expect parse("keep 60000 g") is :keep(time, _) and time == 60s
expect parse("keep {each("", "-1", "+1", "g", "60001", "9".repeat(18))} -") fails Refusal.bad_number
expect parse(each("keep", "keep 1", "keep 1 g h")) fails NotACommand {}
