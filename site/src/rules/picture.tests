import ./helpers { square, story_of }

test "a picture is painted from soft to white, and its color changes with its shape" {
  first = [square(0, 0, 10, tone: :white), square(0, 0, 20), square(0, 0, 30, tone: :soft)]
  second = [square(1, 0, 10, tone: :white), square(100, 0, 20), square(0, 0, 30, tone: :soft)]
  film = Film(story_of([first, second]))
  expect of_frame(film, Phase { step: 0, progress: 125 }).map(it => "{it.color.hex()} {it.path}")
    == [
      "#f8c6b9 M0 0L30 0L30 30L0 30Z",
      "#ec5d39 M25 0L45 0L45 20L25 20Z",
      "#ffffff M0.25 0L10.25 0L10.25 10L0.25 10Z",
    ]
  expect of_frame(film, Phase { step: 0, progress: 0 }) == of_icon(film.story.keyframes[0].icon)
  expect of_frame(film, Phase { step: 0, progress: 500 }) == of_icon(film.story.keyframes[1].icon)
}
