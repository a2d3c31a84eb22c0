// Finds what a misspelled name was meant to be.

// Returns the nearest of `names`, if one is near enough to be a likely guess.
pub fn nearest(typed: Str, names: [Text]) -> Text? {
  limit = typed.trim_start_chars("-").size / 3
  near =
    names.filter(name => (name.size - typed.size).abs() <= limit and distance(typed, name) <= limit)
  near.min_by(name => distance(typed, name))
}

// Counts the insertions, deletions, changes and swaps of neighbors that turn `a` into `b`.
fn distance(a: [u8], b: [u8]) -> Int {
  var rows = List.filled_by(a.size + 1, i => List.filled_by(b.size + 1, j => i + j))
  for i in 1..=a.size {
    for j in 1..=b.size {
      change = rows[i - 1][j - 1] + if a[i - 1] == b[j - 1] { 0 } else { 1 }
      var best = min(change, min(rows[i - 1][j], rows[i][j - 1]) + 1)
      is_swap = i > 1 and j > 1 and a[i - 1] == b[j - 2] and a[i - 2] == b[j - 1]
      if is_swap { best = min(best, rows[i - 2][j - 2] + 1) }
      rows[i][j] = best
    }
  }

  rows[a.size][b.size]
}

expect distance("kitten", "sitting") == 3
  and distance("size", "szie") == 1
  and distance("", "ab") == 2

expect nearest("--szie", ["--site", "--size"]) == "--size"
expect nearest("-x", ["-q"]) is none and nearest("--zone", ["--size"]) is none
