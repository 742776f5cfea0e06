const readme: [u8] = embed "../../README.md"

// The trainer writes over its FILE, and can't make the supplied weights again.
test "README.md's training commands save their weights in tmp/" {
  commands = readme.utf8_lossy().lines().filter(line => line.trim().starts_with("tmp/train "))
  expect not commands.is_empty()
  for command in commands { expect command.trim().starts_with("tmp/train tmp/") }
}
