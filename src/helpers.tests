// Helpers that several test files share.
import ./figure { Figure }

pub fn printed(text: Str) -> Figure { Figure.read(text) else panic("a test's figure is valid") }
