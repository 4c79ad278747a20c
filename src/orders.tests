import ./helpers { at, to }

fn meaning(line: Str, role: Role = :squid) -> Action? {
  parse(line.words().list())?.action(role, at("e5"))
}

test "words and their short forms" {
  expect meaning(each("w", "wait", "rest")) == :rest
  expect meaning(each("g", "graze")) == :graze
  expect meaning(each("f", "flash")) == :flash
  expect meaning(each("u", "up")) == to("e4")
  expect meaning(each("d", "down")) == to("e6")
  expect meaning(each("l", "left")) == to("d5")
  expect meaning(each("r", "right")) == to("f5")
}

test "a path leads to its end, which has to be in the sea" {
  expect meaning("ddl") == to("d7")
  expect meaning("uuuuu") fails OutOfBounds {}
}

test "a cell's name means one step toward it, and a dash goes as far as it can" {
  expect meaning("d9") == to("e6")
  expect meaning("dash r5") == to("h5")
  expect meaning("dash r5", :hunter) == to("g5")
  expect meaning("dash f6") == to("f6")
}

test "anything else isn't an order" {
  expect meaning(each("", "dash", "dash z9", "ux", "u u", "a0", "🦑")) is none
}
