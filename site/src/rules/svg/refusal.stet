// Why a file can't be imported.
import ../icon { max_outlines }
import ../outline { max_corners }
import ../story { max_keyframes }

// In bytes.
pub const largest_file = 1_000_000

pub type Refusal =
  | unreadable
  | invalid
  | too_large
  | no_size
  | no_shape
  | stroke
  | unread(what: Text)
  | too_many_outlines
  | too_many_corners
  | off_board
  | too_many_icons
  | icon_changed

pub fn Refusal.reason(self) -> Text {
  match self {
    :unreadable => "It couldn't be read."
    :invalid => "It isn't a valid SVG."
    :too_large => "It's over a million bytes."
    :no_size => "It has no size. Give it a viewBox, or a width and a height."
    :no_shape => "It has no filled shape."
    :stroke => "It's painted with a stroke. Outline the stroke, and save it again."
    :unread(what) => "It uses {what}, which this page doesn't read."
    :too_many_outlines => "It needs over {max_outlines} outlines."
    :too_many_corners => "It needs over {max_corners} corners in one outline."
    :off_board => "It goes more than 2 units off the board. Keep its shapes inside the viewBox."
    :too_many_icons => "There can be up to {max_keyframes} icons."
    :icon_changed => "The icon changed while it was being read."
  }
}
