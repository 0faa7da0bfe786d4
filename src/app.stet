// The state of the interface, and what the editor can do to it.

pub data App { lines: List<Text>, selected: Size = 0 }
