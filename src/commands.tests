expect parse("POST col 2d Ice on  the ridge") == :post(
  Envelope { to: :dtn("col", ""), lifetime_ms: 172_800_000 },
  copy "Ice on  the ridge".bytes,
)

expect parse("UPLOAD ipn:3.1 90m 12")
  == :upload(Envelope { to: :ipn(3, 1), lifetime_ms: 5_400_000 }, 12)

expect parse("INBOX") == :list(:everything, 0)
expect parse("NOTICES 7") == :list(:notices, 7)
expect parse("POST dtn:none 1h hello") fails :destination
expect parse("READ first") fails :number
expect parse("GET / HTTP/1.1") fails :command

test "a lifetime needs a positive count and a unit" {
  lifetime = each("", "5", "h", "0s", "-1h", "2w", "999999999999999d")
  expect parse("POST col {lifetime} hello") fails :lifetime
}

expect parse("DOWNTIME 90s") == :downtime(90s)
expect parse("DOWNTIME 87672h") == :downtime(24h * 3653)

test "a downtime is written like a lifetime, and is at most 3653 days" {
  time = each("", "5", "0s", "-1h", "1.5h", "5h ", "5h 2m", "315619201s", "999999999999999d")
  expect parse("DOWNTIME {time}") fails :time
}

test "the bare name all stands for every hut" {
  (name, to) = each(
    ("all", "dtn://all/~huts"),
    ("dtn://all/~huts", "dtn://all/~huts"),
    ("dtn://all/", "dtn://all/"),
    ("All", "dtn://All/"),
  )
  expect parse("UPLOAD {name} 1h 3") is :upload(envelope, 3) and "{envelope.to}" == to
}
