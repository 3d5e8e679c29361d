import dirlisting { Entry }
import time { Date }

pub const today = Date { year: 2027, month: 1, day: 8 }

pub fn entry(line: Str) -> Entry { dirlisting.parse_line(line, today) }

pub fn on(text: Str) -> Date { Date.parse(text) else panic("not a date") }
