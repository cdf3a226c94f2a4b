test "only this machine is served without tokens" {
  expect tokens_for(each("127.0.0.1", "::1", "localhost")) is none
  expect tokens_for(each("", "0.0.0.0", "::", "10.0.0.5", "queue.example.com")) fails _
}
