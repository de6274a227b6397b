// Plain values for the tests of the functions that read no database.
import time { Date }
import uuid { Uuid }

pub fn date(text: Str) -> Date { Date.parse(text) else panic("that's a date") }

// Returns a different household's id for each number.
pub fn household(number: Int) -> Uuid { Uuid { high: 0, low: u64(number) } }
