// Finding an icon again once the story has changed. Icons have no ids, and their order can change.
import ./story { Keyframe, Story }

// An icon, by its index in the story as it was then.
pub data Bookmark { story: Story, index: Size }

// Where the icon is now, or none if it has gone. It's known by all but one of its time, name, color
// and drawing, since an edit changes only one of those.
pub fn Bookmark.find_in(self, later: Story) -> Size? {
  marked = @story.keyframes[@index]
  unchanged = later.keyframes.find_where(it => changes_between(marked, it) == 0)

  // A twin that's just as it was isn't this icon with one change.
  unchanged else later.keyframes.find_where(it => {
    changes_between(marked, it) == 1 and @story.keyframes.all(was => changes_between(was, it) > 0)
  })
}

// Pins and apart pairs don't count, since an edit to another icon can remove them.
fn changes_between(a: Keyframe, b: Keyframe) -> Size {
  [
    a.frame != b.frame,
    a.icon.name != b.icon.name,
    a.icon.color != b.icon.color,
    a.icon.outlines.map(it => it.bare()) != b.icon.outlines.map(it => it.bare()),
  ].count(it => it)
}
