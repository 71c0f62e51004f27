import ./helpers { polygon, square, story_of }

test "a picture is painted from soft to white, and its color changes with its shape" {
  first = [square(0, 0, 10, tone: :white), square(0, 0, 20), square(0, 0, 30, tone: :soft)]
  second = [square(1, 0, 10, tone: :white), square(100, 0, 20), square(0, 0, 30, tone: :soft)]
  film = Film(story_of([first, second]))
  expect of_phase(film, Phase { step: 0, progress: 125 }).map(it => "{it.color.hex()} {it.path}")
    == [
      "#f8c6b9 M0 0L30 0L30 30L0 30Z",
      "#ec5d39 M25 0L45 0L45 20L25 20Z",
      "#ffffff M0.25 0L10.25 0L10.25 10L0.25 10Z",
    ]
  expect of_phase(film, Phase { step: 0, progress: 0 }) == of_icon(film.story.keyframes[0].icon)
  expect of_phase(film, Phase { step: 0, progress: 500 }) == of_icon(film.story.keyframes[1].icon)
}

test "while an icon rests, it has only gained points on its edges, and what's to grow is a point" {
  house = polygon([(50, 50), (100, 100), (100, 200), (0, 200), (0, 100)])
  var story = story_of([[square(0, 100, 100)], [house, square(300, 300, 20, tone: :soft)]])
  _ = story.move(0, 30)
  film = Film(story)
  for frame in [0, 30, 66] {
    [seed, box] = of_frame(film, frame) else panic("there should be two paths")
    expect seed.path == "M310 310L310 310L310 310L310 310Z"

    // The search chooses where the roof's peak sets out from, along the square's top edge.
    x = box.path.strip_prefix("M0 100L")?.strip_suffix(" 100L100 100L100 200L0 200Z")?.to_float()
    expect 0.0 <= (x else -1.0) <= 100.0
  }

  expect of_frame(film, 70) != of_frame(film, 66)
}
