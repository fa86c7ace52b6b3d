// What several modules' tests share.
import time

pub fn moment(text: Str) -> Moment { time.parse(text) else panic("{text} isn't a moment") }

pub fn winter() -> Moment { moment("2027-01-07T12:00:00Z") }

pub fn summer() -> Moment { moment("2027-07-07T12:00:00Z") }
