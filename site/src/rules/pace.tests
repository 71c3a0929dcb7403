// At 120 beats a minute, ten bars take twenty seconds.
const steady = Pace { bpm: 120, leeway: 4, silence: 10 }

test "the written tempo is kept if it leaves between a breath and the longest silence" {
  expect steady.tempo_for(202, 10) == 12_000
  expect steady.tempo_for(210, 10) == 12_000
}

test "otherwise the tempo moves no further than it has to" {
  expect steady.tempo_for(201, 10) == 12_061
  expect steady.tempo_for(211, 10) == 11_940
}

test "the tempo stops at the edges of its range" {
  expect steady.tempo_for(218, 10) == 11_538
  expect steady.tempo_for(219, 10) is none
  expect steady.tempo_for(195, 10) == 12_436
  expect steady.most_bars(194) == 9
}

expect steady.most_bars(0) == 0
