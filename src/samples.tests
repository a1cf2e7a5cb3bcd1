// Helpers that several modules' tests share.
import time { Date }

pub fn date(text: Str) -> Date { Date.parse(text) else panic("the test gives a real date") }
