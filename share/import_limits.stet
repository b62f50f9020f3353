// How large an imported file may be.
pub const max_rows = 2_000
pub const max_bytes = 500 * 1_024
pub const too_large = "That file is over 500 KB. Split it, and import each part."
