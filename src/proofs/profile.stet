// The steps that show that a saved profile is small, and reads back.
part of profile

// The most bytes that the heading and the first `count` fields take. A line has at most 35, but the
// first has 8 fewer, and the three chances have 12 fewer.
spec fn most_saved(count: Int) -> Int {
  17 + 35 * count - 12 * (count - 6).clamp(0, 3) - 8 * min(count, 1)
}

spec fn is_word(text: [u8]) -> Bool {
  text.size > 0 and every c in text { '#' < c < 128 }
}

proof fn name_reads_back(field: Field) {
  claim is_word(field.name.bytes)
  claim Field.from_name(field.name.bytes.utf8_lossy()) == field
}

proof fn value_reads_back(value: Int?) {
  require if value is some(number) { 0 <= number <= max_time }
  claim is_word(value_text(value))
  claim (value_text(value) == "unknown".bytes) == (value is none)
  claim if value is not none { value_text(value).parse_digits(10) == value }
}

// Whether the steps that `decode` takes find this field and this value in the line.
spec fn reads_as(line: [u8], field: Field, value: Int?) -> Bool {
  words = line.cut('#').0.word_list()
  words.size == 2
    and Field.from_name(words[0].utf8_lossy()) == field
    and (words[1] == "unknown".bytes) == (value is none)
    and if value is some(number) {
      words[1].parse_digits(10) == number and field.least <= number <= field.most
    }
}

proof fn field_reads_back(profile: Profile, field: Field) {
  claim every c in field_line(profile, field) { c >= ' ' }
  claim reads_as(field_line(profile, field), field, profile.get(field))

  name_reads_back(field)
  value_reads_back(profile.get(field))
}

proof fn lines_read_back(profile: Profile, count: Int, rest: [u8]) {
  require 0 <= count <= Field.all.size
  decreases count
  claim (saved_text(profile, count) + rest).line_list()
    == saved_lines(profile, count) + rest.line_list()

  if count > 0 {
    line = field_line(profile, Field.all[count - 1])
    field_reads_back(profile, Field.all[count - 1])
    lines_read_back(profile, count - 1, line + ['\n'] + rest)
  }
}
