// Lemmas about sums over ranges.

// Two sums are equal if their terms can be paired off, apart from those that are 0.
pub proof fn paired(
  n: Int,
  m: Int,
  f: fn(Int) -> Int,
  g: fn(Int) -> Int,
  to: fn(Int) -> Int,
  from: fn(Int) -> Int,
) {
  require n >= 0, m >= 0
  require every i in 0..n {
    f(i) == 0 or (0 <= to(i) < m and from(to(i)) == i and g(to(i)) == f(i))
  }

  require every j in 0..m {
    g(j) == 0 or (0 <= from(j) < n and to(from(j)) == j and f(from(j)) == g(j))
  }

  claim range_list(0, n).sum(f) == range_list(0, m).sum(g)

  prove every i in 0..n {
    f(i) == range_list(0, m).sum(j => if to(i) == j { f(i) } else { 0 })
  } by {
    only_term(m, to(i), j => if to(i) == j { f(i) } else { 0 })
  }

  prove every j in 0..m {
    g(j) == range_list(0, n).sum(i => if to(i) == j { f(i) } else { 0 })
  } by {
    only_term(n, from(j), i => if to(i) == j { f(i) } else { 0 })
  }

  sum_by_rows_or_columns(
    range_list(0, n),
    range_list(0, m),
    (i, j) => if to(i) == j { f(i) } else { 0 },
    f,
    g,
  )
}

pub proof fn only_term(n: Int, at: Int, f: fn(Int) -> Int) {
  require n >= 0, every i in 0..n { i == at or f(i) == 0 }
  claim range_list(0, n).sum(f) == if 0 <= at < n { f(at) } else { 0 }
}

pub proof fn by_index<T: Exact>(xs: [T], f: fn(T) -> Int, g: fn(Int) -> Int) {
  require every i, x in xs { f(x) == g(i) }
  claim xs.sum(f) == range_list(0, xs.size).sum(g)
}

// If no term is negative, a sum is at least its first few terms, and at least any one.
pub proof fn parts_are_smaller(n: Int, f: fn(Int) -> Int) {
  require n >= 0, every i in 0..n { f(i) >= 0 }
  claim every i in 0..=n { 0 <= range_list(0, i).sum(f) <= range_list(0, n).sum(f) }
  claim every i in 0..n { f(i) <= range_list(0, n).sum(f) }
}

pub proof fn in_two(n: Int, whole: fn(Int) -> Int, f: fn(Int) -> Int, g: fn(Int) -> Int) {
  require n >= 0, every i in 0..n { whole(i) == f(i) + g(i) }
  claim range_list(0, n).sum(whole) == range_list(0, n).sum(f) + range_list(0, n).sum(g)
}
