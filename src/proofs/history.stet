part of history

proof fn in_order(catches: [Catch]) {
  require every i in 1..catches.size { catches[i - 1].time.at <= catches[i].time.at }
  claim every i in 0..catches.size {
    every j in 0..i { catches[j].time.at <= catches[i].time.at }
  }

  if catches.size > 1 { in_order(catches[..catches.size - 1]) }
}

proof fn filter_is_run(catches: [Catch], from: Int, to: Int, is_kept: fn(Catch) -> Bool) {
  require 0 <= from <= to <= catches.size
  require every i in 0..catches.size { is_kept(catches[i]) == (from <= i < to) }
  claim catches.filter(is_kept) == catches[from..to]

  filter_none(catches[..from], is_kept)
  filter_all(catches[from..to], is_kept)
}
