// A new name, time or rest for an icon.
import ./story { Reorder, Rest, Story }

pub type Entry = name(Text) | frame(Int) | rest(Rest)

// Only a time can change the icons' order, so the others return none.
pub fn Entry.apply(self, edit story: Story, index: Size) -> Reorder? {
  match self {
    :name(name) => story.keyframes[index].icon.name = name
    :rest(rest) => story.keyframes[index].rest = rest
    :frame(frame) => return Reorder { from: index, to: story.move(index, frame) }
  }

  none
}
