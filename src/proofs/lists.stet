// Facts about any lists.
part of rulebook

pub proof fn counts_agree<A: Exact, B: Exact>(
  xs: [A],
  ys: [B],
  f: fn(A) -> Bool,
  g: fn(B) -> Bool,
) {
  require xs.size == ys.size, every i in 0..xs.size { f(xs[i]) == g(ys[i]) }
  decreases xs.size
  claim xs.count(f) == ys.count(g)

  if xs.size > 0 { counts_agree(xs[..xs.size - 1], ys[..xs.size - 1], f, g) }
}

// A binary search counts the items that pass a test.
pub proof fn counts_front<T: Exact>(items: [T], count: Int, test: fn(T) -> Bool) {
  require 0 <= count <= items.size, every i in 0..items.size { test(items[i]) == (i < count) }
  claim items.count(test) == count
}

pub proof fn filter_of_map<A: Exact, B: Exact>(
  xs: [A],
  f: fn(A) -> B,
  keeps: fn(B) -> Bool,
  keeps_source: fn(A) -> Bool,
) {
  require every x in xs { keeps(f(x)) == keeps_source(x) }
  decreases xs.size
  claim identical(xs.map(f).filter(keeps), xs.filter(keeps_source).map(f))

  if xs.size > 0 { filter_of_map(xs[..xs.size - 1], f, keeps, keeps_source) }
}
