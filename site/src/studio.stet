// The story that's being worked on, and its film.
import ./rules/film { Film }
import ./rules/story { Story }

pub var film = Film(Story.sample())

pub live story = @film.story
