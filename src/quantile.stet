// Quantiles in linear time.

pub type Percent = Int where 1 <= it <= 100

pub type Ranking { sorted: List<Int> }

pub fn Ranking.new(take values: List<Int>) -> Ranking {
  values.sort_by_int(value => value)  // This is a radix sort.
  Ranking { sorted: values }
}

// Returns the least value that this share of them don't exceed, or none if there are no values.
pub fn Ranking.at(self, percent: Percent) -> Int? { value_at(@sorted, percent) }

pub fn Ranking.at_among_below(self, limit: Int, percent: Percent) -> Int? {
  value_at(@sorted[..@count_below(limit)], percent)
}

// Here and below, `low` is included, and `high` isn't.
pub fn Ranking.count_between(self, low: Int, high: Int) -> Int {
  @count_below(high) - @count_below(low)
}

pub fn Ranking.remove_between(edit self, low: Int, high: Int) {
  @sorted.remove_range(@count_below(low), @count_below(high))
}

fn Ranking.count_below(self, limit: Int) -> Size { @sorted.partition_point(value => value < limit) }

fn value_at(sorted: [Int], percent: Percent) -> Int? {
  sorted.get((sorted.size * percent).ceil_div(100) - 1)
}

expect [1, 50, 51, 100].map(percent => Ranking.new([40, 10, 30, 20]).at(percent))
  == [10, 20, 30, 40]

expect Ranking.new([]).at(50) is none
expect Ranking.new([40, 10, 30, 20]).at_among_below(30, 100) == 20
expect Ranking.new([40, 10, 30, 20]).count_between(20, 40) == 2
