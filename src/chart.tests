fn drawn(size: (Int, Int), tracks: [Track]) -> Text {
  var frame = Frame.new(size)
  draw(edit frame, tracks)
  frame.text()
}

test "every island's name can be read, from the smallest chart up" {
  text = drawn((each(37, 60, 200), each(9, 14, 50)), [
    Track { from: :conch_cay, to: :hermitage, style: look.plain },
  ])
  for island in Island.all { expect text.contains(island.title) }
  expect text.contains("◆Anselm") and text.contains("●Esperance") and text.contains("○Frigate")
}

test "a track grows as it's flown" {
  half = Track { from: :anselm, to: :galleon, style: look.plain, flown: 1, length: 2 }
  ink = [Track { ..half, flown: 0 }, half, Track { ..half, flown: 2 }].map(
    track => drawn((80, 14), [track]).count("⠤")
  )
  expect ink[0] < ink[1] < ink[2]
}
