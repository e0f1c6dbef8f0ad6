// How much one file may hold. An import is a single change, and the store refuses one that's a few
// times this size, in words that nobody could act on.
pub const max_samples = 20_000
pub const max_total_rings = 10_000_000
pub const max_file_bytes = 2_000_000

pub const must_be_split = "Nothing was imported. Split the file into smaller ones, each of at most 20,000 samples, 10,000,000 rings in all, and 2 MB."

// Blank columns count too. Only ten headings are known, but the reader takes up to 45 bytes of
// memory for each byte of a row of headings, so a file that's all commas has to be stopped early.
pub const max_columns = 100
