import ./arrangement { Arrangement }

test "every gap of every example fits" {
  arranged = Arrangement(each(Example.all).show())
  expect arranged.versions.all(version => version is not none)
}

expect each(Example.all).show().ring_out == 0
