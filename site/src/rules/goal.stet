// A number of readings that the lodge means to complete by a gathering.
import time { Date }

pub type Count = Int where 1 <= it <= 99

// Its readings are the `count` that begin with `first`. The occasion may be empty.
pub data Goal { first: Size, count: Count, occasion: Text = "", day: Date }

// How many readings have to be complete, counting from the lodge's very first.
pub fn Goal.end(self) -> Int { Int(@first) + @count }

// Such as "Reading 4", "Readings 4 and 5" or "Readings 4 to 6".
pub fn Goal.name_readings(self) -> Text {
  match @count {
    1 => "Reading {@end()}"
    2 => "Readings {@first + 1} and {@end()}"
    else => "Readings {@first + 1} to {@end()}"
  }
}

// What it's called on the screens and in the message.
pub fn Goal.title(self) -> Text { if @occasion.is_empty() { "Our goal" } else { @occasion } }
