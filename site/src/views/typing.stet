// What's worked out from a box waits for a pause, so that it doesn't flicker with every key.
pub const typing_pause = 400ms
