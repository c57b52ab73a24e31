// A sentence that takes the place of the line of help, until the player does something else.
pub var sentence: Text? = none

pub fn show(take text: Text) { @sentence = text }
pub fn clear() { @sentence = none }
