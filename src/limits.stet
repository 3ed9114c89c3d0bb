// How large the input may be, and so how many files the rest of the program has to allow for.

// A catalogue or a list may be this long.
pub const most_input_bytes = 4_000_000_000

// A list's folders may come to this many files, counting repeats.
pub const most_folder_files = 10_000_000

// A list takes at least a byte to name a file, and its folders add the rest. A Map or a Set holds
// only a little more than this, and the times of this many reads fit in an Int.
pub const most_files = most_input_bytes + most_folder_files
