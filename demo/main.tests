test "following the ticket sleeps until its last change, and no longer" {
  began = Clock.monotonic()
  follow_ticket()
  expect Clock.monotonic() - began == 2s
}
