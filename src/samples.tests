// Short ways for tests to write their values.
import time { Date }

pub fn day(text: Str) -> Date { Date.parse(text) else panic("a test's date is valid") }
