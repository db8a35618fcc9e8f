fn first_record(line: [u8]) -> Record? {
  var parser = Parser.new()
  parser.record(line)
}

test "a line has a send time, a size and an arrival" {
  expect first_record("10 1200 35") == Record { sent: 10, size: 1200, arrived: 35 }
  expect first_record(" 10\t1200  lost # why") == Record { sent: 10, size: 1200, arrived: none }
  expect first_record(each("", "  ", "# sent size arrived")) is none
}

test "a bad line is refused with its reason" {
  expect first_record(
    each("x 1 1", "-1 1 1", "1.5 1 1", "10000000000000001 1 1")
  ) fails :bad_send_time
  expect first_record(each("1", "1 0 1", "1 65536 1")) fails :bad_size
  expect first_record(each("1 1", "1 1 gone", "1 1 99999999999999999999")) fails :bad_arrival
  expect first_record("1 1 1 1") fails :extra_field
}

test "send times may tie, but not go backwards" {
  var parser = Parser.new()
  expect parser.packet("5 100") == Packet { sent: 5, size: 100 }
  expect parser.packet("5 200 lost") == Packet { sent: 5, size: 200 }
  expect parser.packet("4 100") fails :out_of_order
}

test "a record reads back as it was written" (record: Record) {
  var line = List<u8>()
  record.write(edit line)
  expect first_record(line) == record
}
