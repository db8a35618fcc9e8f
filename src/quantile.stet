// Quantiles in linear time.

pub type Percent = Int where 1 <= it <= 100

pub type Ranking { sorted: List<Int> }

pub fn Ranking.new(take values: List<Int>) -> Ranking {
  values.sort_by_int(value => value)  // This is a radix sort.
  Ranking { sorted: values }
}

// Returns the least value that this share of them don't exceed, or none if there are no values.
pub fn Ranking.at(self, percent: Percent) -> Int? {
  @sorted.get((@sorted.size * percent).ceil_div(100) - 1)
}

expect [1, 50, 51, 100].map(percent => Ranking.new([40, 10, 30, 20]).at(percent))
  == [10, 20, 30, 40]

expect Ranking.new([]).at(50) is none
