// What's on the screen, and every way that it can change.
import ./rules/cook { Steering }
import ./rules/showing { Showing }

pub var film = Showing.by_head_waiter(:one)

pub fn advance(seconds: F64) { @film.advance(seconds, Steering {}) }
