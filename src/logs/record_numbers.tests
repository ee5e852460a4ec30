import ../logs { parse, stamps }

test "a record number isn't confused with a packed date" {
  expect stamps("190304 12.00.00,5") == ["190304 12.00.00"]
  expect stamps("190304,04.03.19,12.00.00,5") == ["04.03.19 12.00.00"]
  expect stamps("190304,04.03.2019,5") == ["04.03.2019"]
  expect stamps("190304,4.3.2019,5") == ["4.3.2019"]
  expect stamps("99999,190304 12.00.00,5") == ["190304 12.00.00"]
}

test "a packed date isn't a record number, whatever is measured after it" {
  stamp = each("190304", "20190304", "1551700800")
  column = each("123999", "03/04", "-23.5", "1e-5", "28-00-0a-1b", "Mon,5", "Jan-Erik", "980,Jan")
  expect stamps("{stamp},{column}") == [stamp]
  expect stamps("{stamp},123456\n{stamp},{column}\n") == [stamp, stamp]
}

test "a number before a month is a record number only if it's set apart, and the day isn't" {
  expect stamps("1,Apr  3, 2019") == ["Apr 3 2019"]
  expect stamps("13 Apr 19 2019") == ["13 Apr 19"]
  expect stamps("13,Apr,19") == ["13 Apr 19"]
  expect stamps("13,Apr\t19") == ["13 Apr 19"]
  expect stamps("13,Apr 2019") == ["13 Apr 2019"]
}

test "a number with no date after it is a damaged timestamp, and isn't skipped" {
  expect stamps(each("13", "13 A?r 2019", "13,,-23.5", "13,Mon,door open")) == ["13"]
}

test "--skip 1 passes over a record number that can't be told by its looks" {
  stamp = each("Apr 13 2019", "20190413", "03/04 12:00", "13.04.19")
  expect parse("100000 {stamp},5", skip: 1).records[0].stamp == stamp
}
