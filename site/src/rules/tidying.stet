// The repairs that every story gets before it's shown, whether it has been edited or loaded.
import ./arcs { arcs_fit, fit_arcs }
import ./keeping_apart { remove_broken_apart_pairs }
import ./pinboard { pins_fit, remove_broken_pins }
import ./story { Story }

// Returns how many pins were removed.
pub fn tidy(edit story: Story) -> Size {
  claim pins_fit(story) and arcs_fit(story)

  remove_broken_apart_pairs(edit story)
  fit_arcs(edit story)
  remove_broken_pins(edit story)
}
