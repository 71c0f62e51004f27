fn schedule(story: Story) -> List<Text> { story.keyframes.map(it => "{it.icon.name} {it.frame}") }

test "an icon rests, melts, and hands over to the next step at the next keyframe" {
  story = Story.sample()
  phases = [0, 36, 57, 78, 120, 198, 240, 276].map(frame => story.phase_at(frame))
  expect phases.map(it => (Int(it.step), Int(it.progress)))
    == [(0, 0), (0, 0), (0, 78), (0, 250), (1, 0), (1, 250), (1, 500), (1, 500)]
  expect story.length() == 276
}

test "a long rest still leaves time to melt" {
  var story = Story.sample()
  story.keyframes[0].rest = 300
  expect story.melts_at(0) == 108
  expect story.phase_at(114).progress == 250
}

test "the first icon waits if its keyframe isn't at the start" {
  var story = Story.sample()
  _ = story.move(0, 60)
  expect story.phase_at(10) == Phase { step: 0, progress: 0 }
}

test "a keyframe can be moved past another, but not onto it" {
  var story = Story.sample()
  expect story.move(0, 181) == 1
  expect schedule(story) == ["Scooter 120", "Bowl 180", "House 240"]
  expect story.move(1, 238) == 1
  expect schedule(story) == ["Scooter 120", "Bowl 222", "House 240"]
}

test "an icon is added before the last if that's at the very end" {
  var story = Story.sample()
  _ = story.move(2, 99999)
  expect story.add(Starter.tick.icon()) == 2
  expect schedule(story) == ["Bowl 0", "Scooter 120", "Tick 1782", "House 1800"]
}

type Change = add | remove(u8) | move(u8, Int)

test "no change to the timeline loses an icon or crowds two together" (changes: List<Change>) {
  var story = Story.sample(), count = 3
  for change in changes {
    match change {
      :add => if story.can_add() {
        _ = story.add(Starter.star.icon())
        count += 1
      }
      :remove(index) => if story.can_remove() {
        story.remove(Int(index) % count)
        count -= 1
      }
      :move(index, frame) => _ = story.move(Int(index) % count, frame)
    }

    expect story.keyframes.size == count
    for i in 1..count {
      expect story.keyframes[i].frame - story.keyframes[i - 1].frame >= 18
    }
  }
}
