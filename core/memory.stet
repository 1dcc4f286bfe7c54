// Says how much memory a list takes, so that a codec can be refused before it's built.

// The allocator rounds a small block up by at most a quarter, and a large one to a whole page.
pub fn list_bytes(item_bytes: Int, items: Int) -> Int {
  bytes = item_bytes * items
  bytes + min(bytes / 4, 4096)
}
