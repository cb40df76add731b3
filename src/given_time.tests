test "a time on the command line is read just as ended_at is" {
  text = each(
    "2027-01-05T06:00:00+01:00",
    "2027-01-05T06:00+01:00",
    "2027-01-05 06:00:00 UTC",
    "2027-01-05T06:00:00",
    "2027-01-05",
    "0001-12-31T23:59:59Z",
    "",
    "2027-01-05T06:00:00Z,1",
  )

  in_log = visits.parse("cow,ended_at,grams,outcome\nBella,{text},4,complete") catch _ { [] }
  expect GivenTime.read(text)?.moment == in_log.first()?.ended_at
}
