// The steps that show that a saved profile reads back.
part of profile

spec fn is_word(text: [u8]) -> Bool {
  text.size > 0 and every c in text { '#' < c < 128 }
}

proof fn name_reads_back(field: Field) {
  claim is_word(field.name.bytes) by { cases field }
  claim Field.from_name(field.name.bytes.utf8_lossy()) == field
}

proof fn value_reads_back(value: Int?) {
  require if value is some(number) { 0 <= number <= max_time }
  claim is_word(value_text(value))
  claim (value_text(value) == "unknown".bytes) == (value is none)
  claim if value is not none { value_text(value).parse_digits(10) == value }

  if value is some(number) { number_reads_back(number, 0) }
}

proof fn value_is_in_range(profile: Profile, field: Field) {
  claim if profile.get(field) is some(value) { 0 <= field.least <= value <= field.most <= max_time }
}

proof fn words_read_back(first: [u8], second: [u8]) {
  require is_word(first), is_word(second)
  claim (first + [' '] + second).cut('#').0.word_list() == [first, second]

  line = first + [' '] + second
  rest = [' '] + second
  prove every c in line { c != '#' }
  prove line.cut('#').0 == line
  prove line.word_start(0) == 0
  prove line[first.size] == ' '
  prove line.word_end(1) == first.size
  prove line[..first.size] == first and line[first.size..] == rest
  prove rest.word_start(0) == 1
  prove rest.word_end(2) == rest.size
  prove rest[1..] == second
  prove rest.word_list() == [second]
}

proof fn line_reads_back(line: [u8], rest: [u8]) {
  require every c in line { c >= ' ' }
  claim (line + ['\n'] + rest).line_list() == [line] + rest.line_list()

  text = line + ['\n'] + rest
  prove text[line.size] == '\n'
  prove text.find_or_end('\n') == line.size
  prove text[..line.size] == line and text[line.size + 1..] == rest
}

// Whether the steps that `decode` takes find this field and this value in the line.
spec fn reads_as(line: [u8], field: Field, value: Int?) -> Bool {
  words = line.cut('#').0.word_list()
  words.size == 2
    and Field.from_name(words[0].utf8_lossy()) == field
    and (words[1] == "unknown".bytes) == (value is none)
    and if value is some(number) {
      words[1].parse_digits(10) == number and field.least <= number <= field.most
    }
}

proof fn field_reads_back(profile: Profile, field: Field) {
  claim every c in field_line(profile, field) { c >= ' ' }
  claim reads_as(field_line(profile, field), field, profile.get(field))

  value = value_text(profile.get(field))
  name_reads_back(field)
  value_is_in_range(profile, field)
  value_reads_back(profile.get(field))
  words_read_back(field.name.bytes, value)
}

proof fn lines_read_back(profile: Profile, count: Int, rest: [u8]) {
  require 0 <= count <= Field.all.size
  decreases count
  claim (saved_text(profile, count) + rest).line_list()
    == saved_lines(profile, count) + rest.line_list()

  if count == 0 {
    line_reads_back(heading.bytes, rest)
  } else {
    line = field_line(profile, Field.all[count - 1])
    field_reads_back(profile, Field.all[count - 1])
    line_reads_back(line, rest)
    lines_read_back(profile, count - 1, line + ['\n'] + rest)
    prove saved_text(profile, count) + rest
      == saved_text(profile, count - 1) + (line + ['\n'] + rest)
  }
}

proof fn same_fields(a: Profile, b: Profile) {
  require every field: Field { a.get(field) == b.get(field) }
  claim a == b

  prove every field in Field.all { a.get(field) == b.get(field) }
  prove a.get(:delay_us) == b.get(:delay_us) and a.get(:jitter_us) == b.get(:jitter_us)
  prove a.get(:rate_bits_per_s) == b.get(:rate_bits_per_s)
    and a.get(:queue_bytes) == b.get(:queue_bytes)
  prove a.get(:outage_every_us) == b.get(:outage_every_us)
    and a.get(:outage_length_us) == b.get(:outage_length_us)
  prove a.get(:loss_start_ppm) == b.get(:loss_start_ppm)
    and a.get(:loss_end_ppm) == b.get(:loss_end_ppm)
  prove a.get(:reorder_ppm) == b.get(:reorder_ppm)
    and a.get(:reorder_delay_us) == b.get(:reorder_delay_us)
}
