import ./samples { old_lathe }

expect old_lathe.watts() == 1500

test "the speeds and feeds may be listed in any order" {
  shuffled = Lathe { ..old_lathe, speeds: [400, 100, 800], feeds: [200, 400, 50] }
  expect (shuffled.slowest(), shuffled.finest()) == (100, 50)
}
