// Reading a slot's name.
import time

test "a slot's name gives its airtime" {
  (name, airtime) = each(
    ("2020-03-02T060000Z_farm-report", "2020-03-02T06:00:00Z"),
    ("2020-02-29T123456Z_-", "2020-02-29T12:34:56Z"),
    ("0000-01-01T000000Z_7", "0000-01-01T00:00:00Z"),
    ("9999-12-31T235959Z_news", "9999-12-31T23:59:59Z"),
  )

  expect airtime_in(name) is some(found) and found == time.parse(airtime)
}

test "a name that no slot could have gives none" {
  name = each(
    "",
    "notes",
    "2020-03-01T180000Z",
    "2020-03-01T180000Z_",
    "2020-03-01T180000Z_News",
    "2020-03-01T180000Z_news.saved",
    "2020-03-01T180000Z_news_2",
    "2020-03-01T180000Z_café",
    "2020-03-01T180000Zénews",
    "2020-03-01t180000Z_news",
    "2020-03-01T180000z_news",
    "2020-03-01T18:00:00Z_news",
    "2020-03-01T+80000Z_news",
    "2020-03-01T240000Z_news",
    "2020-03-01T186000Z_news",
    "2016-12-31T235960Z_news",
    "2020-02-30T180000Z_news",
    "2021-02-29T180000Z_news",
    ".2020-03-01T180000Z_news",
  )

  expect airtime_in(name) is none
}

test "a show's name in it has at most 236 characters" {
  expect airtime_in("2020-03-01T180000Z_{"a".repeat(236)}") is not none
  expect airtime_in("2020-03-01T180000Z_{"a".repeat(237)}") is none
}
