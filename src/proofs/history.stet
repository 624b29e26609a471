// Why lessons are put in the order of their numbers.
part of history

proof fn keys_compare_as_numbers(a: Str, b: Str) {
  claim if is_number(a) and is_number(b) {
    (number_key(a) < number_key(b)) == (number(a) < number(b))
      and (number_key(a) == number_key(b)) == (number(a) == number(b))
  }

  if is_number(a) and is_number(b) {
    zeros_add_nothing(a, a.skip(0, "0"))
    zeros_add_nothing(b, b.skip(0, "0"))
    x = a[a.skip(0, "0")..]
    y = b[b.skip(0, "0")..]
    if x.size == y.size {
      same_size_compares_as_text(x, y)
    } else if x.size < y.size {
      longer_is_greater(x, y)
    } else {
      longer_is_greater(y, x)
    }
  }
}

proof fn zeros_add_nothing(digits: [u8], zeros: Int) {
  require 0 <= zeros <= digits.size, every byte in digits[..zeros] { byte == '0' }
  claim number(digits[zeros..]) == number(digits)
  decreases digits.size

  if digits.size > 0 {
    zeros_add_nothing(digits[..digits.size - 1], min(zeros, digits.size - 1))
  }
}

proof fn longer_is_greater(short: [u8], long: [u8]) {
  require is_number(short), is_number(long), short.size < long.size, long[0] != '0'
  claim number(short) < number(long)
  decreases long.size

  if short.size > 0 {
    longer_is_greater(short[..short.size - 1], long[..long.size - 1])
  }
}

proof fn same_size_compares_as_text(a: [u8], b: [u8]) {
  require is_number(a), is_number(b), a.size == b.size
  claim a.less(b) == (number(a) < number(b))
  claim (a == b) == (number(a) == number(b))
  decreases a.size

  if a.size > 0 {
    last = a.size - 1
    same_size_compares_as_text(a[..last], b[..last])
    if a[..last] == b[..last] { less_past(a, b, last) } else { less_before(a, b, last) }
  }
}

spec fn is_numbered(day: [Lesson]) -> Bool {
  (every lesson in day { is_number(lesson.label) })
    and day.all_distinct(lesson => number(lesson.label))
}

spec fn numbers_rise(day: [Lesson]) -> Bool {
  every i, lesson in day {
    is_number(lesson.label) and every j in 0..i { number(day[j].label) < number(lesson.label) }
  }
}

proof fn keys_compare_throughout(lessons: [Lesson]) {
  claim every a in lessons {
    every b in lessons {
      if is_number(a.label) and is_number(b.label) {
        (number_key(a.label) < number_key(b.label)) == (number(a.label) < number(b.label))
          and (number_key(a.label) == number_key(b.label)) == (number(a.label) == number(b.label))
      }
    }
  } by {
    keys_compare_as_numbers(a.label, b.label)
  }
}

proof fn unordered_day(day: [Lesson]) {
  require is_one_day(day)
  claim identical(as_written(day), day)
  claim is_numbered(day) or turns_follow_numbers(day)
}

proof fn sorted_day(sorted: [Lesson], day: [Lesson]) {
  require is_one_day(day), is_numbered(day), is_permutation(sorted, day)
  require every i in 0..sorted.size {
    every j in 0..i { number(sorted[j].label) <= number(sorted[i].label) }
  }

  claim numbers_rise(sorted)
  claim every lesson in sorted { lesson.turn == 0 and same_day(lesson, day[0]) }
}

proof fn ordered_day(day: [Lesson], sorted: [Lesson]) {
  require is_one_day(sorted), numbers_rise(sorted), day.size == sorted.size
  require every turn, lesson in day { identical(lesson, Lesson { ..sorted[turn], turn }) }
  claim identical(as_written(day), sorted)
  claim turns_follow_numbers(day)
}

proof fn add_day(done: [Lesson], day: [Lesson]) {
  require turns_follow_numbers(done), turns_follow_numbers(day)
  require every first in done {
    every second in day { not same_day(first, second) }
  }

  claim turns_follow_numbers(done + day)
}

proof fn add_written(a: [Lesson], b: [Lesson], old_a: [Lesson], old_b: [Lesson]) {
  require is_permutation(as_written(a), old_a), is_permutation(as_written(b), old_b)
  claim is_permutation(as_written(a + b), old_a + old_b)
}
