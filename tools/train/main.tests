const page: [u8] = embed "../../SEARCHES.md"

// The trainer writes over its FILE, and can't make the supplied weights again.
test "SEARCHES.md's training commands save their weights in tmp/" {
  commands = page.utf8_lossy().lines().filter(line => line.trim().starts_with("tmp/train "))
  expect not commands.is_empty()
  for command in commands { expect command.trim().starts_with("tmp/train tmp/") }
}
