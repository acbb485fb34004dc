// Windows whose medians are given, and which note each level that's tried.
type Known { medians: List<u8>, pixels: List<u8>, tried: List<u8> = [] }

Known is Windows {
  spec fn wanted(self) -> List<u8> { @medians }
  spec fn found(self) -> List<u8> { @pixels }
  spec fn is_valid(self) -> Bool { @pixels.size == @medians.size }

  spec fn can_try(self, grey: Int) -> Bool {
    every tried in @tried { tried != grey }
  }

  fn size(self) -> Int { @medians.size }

  fn raise_to(edit self, grey: Level) -> Int {
    @tried.push(grey)
    for i, median in @medians {
      if median >= grey { @pixels[i] = max(@pixels[i], grey) }
    }

    @medians.count(median => median >= grey)
  }
}

fn settled(medians: [u8], guess: u8) -> Known {
  var known = Known { medians: copy medians, pixels: List.filled(medians.size, u8(0)) }
  settle(edit known, guess)
  known
}

test "any medians are found from any guess, and no level is tried twice" (
  medians: List<u8>,
  guess: u8,
) {
  known = settled(medians, guess)
  expect known.pixels == medians
  expect Set.of(known.tried).size == known.tried.size
}

test "black and white are found from every guess" {
  for guess in 0..256 { expect settled([255, 0], u8(guess)).pixels == [255, 0] }
}

test "a smooth tile needs only its own levels and one more" {
  expect settled([100, 101, 102], 101).tried.sorted() == [100, 101, 102, 103]
}

test "the gap at an edge is crossed by coarse levels" {
  expect settled([40, 100], 40).tried == [40, 41, 42, 48, 64, 80, 96, 112, 104, 100, 102, 101]
}
