import ./storyboard_read

// For other modules' tests: the show of a storyboard that fits, made just as main makes it.
pub fn show_of(text: Str) -> Show { schedule(storyboard_read.parse(text)).show }
