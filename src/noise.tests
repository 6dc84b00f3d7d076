test "a stream gives the top 52 bits of SplitMix64's published words" {
  words: List<u64> = [6457827717110365317, 3203168211198807973, 9817491932198370423]
  var stream: Stream = 1234567
  for word in words {
    stream = next_stream(stream)
    expect number_at(stream) == F64(word / 4096) / 2.0.powi(52)
  }
}

test "the least word gives 0, and the greatest gives less than 1" {
  greatest: Stream = 0xcf9a_04af_fa6b_adc0
  expect scrambled(0) == 0 and number_at(0) == 0.0
  expect scrambled(greatest) == u64.max_value() and number_at(greatest) == 1.0 - 0.5.powi(52)
}

test "each seed and pixel starts a stream of its own, even at the extremes" {
  seeds = [Int.min_value(), -1, 0, 1, 2, 1 << 32, (1 << 53) + 1, 1 << 53, Int.max_value()]
  places = [0.0, 1.0, 2.0, 65536.0, 2147483645.0, 2147483646.0]
  var streams = Set<Stream>()
  for seed in seeds {
    for column in places {
      for row in places { streams.add(first_stream(seed, column, row)) }
    }
  }

  expect streams.size == seeds.size * places.size * places.size
}
