import clock { FakeClock }

test "a venue's allowance for replies is its own, however many venues have spent from theirs" {
  with Clock = FakeClock { frozen: true } {
    with rate.Rates = rate.Meter.new() {
      for venue in 1..=110_000 { expect rate.spend(reply_allowance, "{venue}", 10_000) }
    }
  }
}
