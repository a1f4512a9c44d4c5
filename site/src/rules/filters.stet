// Facts about filters, for the proofs.
pub proof fn filter_twice<T: Exact>(
  xs: [T],
  first: fn(T) -> Bool,
  second: fn(T) -> Bool,
  both: fn(T) -> Bool,
) {
  require every it in xs { both(it) == (first(it) and second(it)) }
  claim xs.filter(first).filter(second) == xs.filter(both)
}

// Lists that agree on what passes a wide test agree on what passes a narrower one.
pub proof fn same_within<T: Exact>(a: [T], b: [T], wide: fn(T) -> Bool, narrow: fn(T) -> Bool) {
  require a.filter(wide) == b.filter(wide)
  require (every it in a {
    if narrow(it) { wide(it) }
  })
    and every it in b {
      if narrow(it) { wide(it) }
    }

  claim a.filter(narrow) == b.filter(narrow)

  prove every n in 0..=a.size { a[..n].filter(narrow) == a[..n].filter(wide).filter(narrow) }
  prove every n in 0..=b.size { b[..n].filter(narrow) == b[..n].filter(wide).filter(narrow) }
}

// They have the same sum too, if only what passes that test adds to it.
pub proof fn same_sums<T: Exact>(a: [T], b: [T], wide: fn(T) -> Bool, term: fn(T) -> Int) {
  require a.filter(wide) == b.filter(wide)
  require (every it in a { wide(it) or term(it) == 0 })
    and every it in b { wide(it) or term(it) == 0 }
  claim a.sum(term) == b.sum(term)
}

// A map that neither alters what passes a test, nor lets anything else pass it.
pub proof fn map_keeps<T: Exact>(xs: [T], changed: fn(T) -> T, test: fn(T) -> Bool) {
  require every it in xs {
    if test(it) or test(changed(it)) { identical(changed(it), it) }
  }

  claim xs.map(changed).filter(test) == xs.filter(test)
}
