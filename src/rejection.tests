// A simulated client has a local address, which is never told to try later, so this is tested here.
test "a client that's told to try later is disconnected" {
  expect Rejection.try_later.reply() == "ERR try-later"
  expect Rejection.try_later.closes_connection()
}
