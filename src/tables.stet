// Makes an array from a function of its index, as for a table that's worked out at build time.
pub fn tabulate<T: Plain, n>(item: fn(Int) -> T) -> [T; n] {
  var all = [item(0); n]
  for index in 1..n { all[index] = item(index) }
  all
}
