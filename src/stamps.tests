test "a stamp that's far in the future doesn't keep a folder from being quiet" {
  now = Clock.now()
  expect not may_be_stamped(FileTime.of(now + 1h), now, now + 1ms)
}
