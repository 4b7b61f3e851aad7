// What's known about a file that its samples can't show.

// How many samples a file has, if that's fewer than its header states.
pub data Shortfall { present: Size, stated: Size } where present < stated

// The defaults are those of a recording that came from no file, such as a paste.
pub data FileFacts { channels: Size = 1, shortfall: Shortfall? = none }
