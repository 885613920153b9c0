fn decode(meters: [Text]) -> Status {
  head = `{"machine":"m","boot":"b","ticket":1,"is_ready":true,"meters":[`
  json.decode<Status>(head + meters.join(",") + `]}`)
}

fn meter(pocket: Int, load: Str) -> Text { "\{\"pocket\":{pocket},\"seconds\":1,\"load\":{load}}" }

fn load_of(number: Str) -> Load { decode([meter(1, number)]).meter(1).load }

type Thousandths = Int where 0 <= it <= 1_100_000

test "any load from 0 up is read, rounded up and no more than 1000" (thousandths: Thousandths) {
  for number in [
    "{thousandths / 1000}.{(thousandths % 1000).zero_pad(3)}",
    "{thousandths}e-3",
    "0.{thousandths.zero_pad(9)}E+6",
  ] {
    expect load_of(number) == min(thousandths.ceil_div(1000), 1000)
  }
}

type FewPockets = Int where 0 <= it <= 9

test "a status is read just if no pocket has two meters" (pockets: List<FewPockets>) {
  meters = pockets.map(pocket => meter(pocket, "40"))
  if pockets.all(pocket => pockets.count(other => other == pocket) == 1) {
    expect decode(meters).meters.size == pockets.size
  } else {
    expect decode(meters) fails json.Error { .. }
  }
}

test "a load is exact however it's written" {
  for (number, load) in [
    ("0", 0),
    ("-0.0", 0),
    ("1e-999999999999999999999", 1),
    ("9e1", 90),
    ("90.00000000000000000000000001", 91),
    ("999.5", 1000),
    ("1001", 1000),
    ("99999999999999999999999999", 1000),
    ("1e999999999999999999999", 1000),
  ] {
    expect load_of(number) == load
  }
}

test "a load that's negative or no number can't be read" {
  expect load_of(
    each("-1", "-0.5", "-1e-400", "null", "true", `"40"`, `"x"`, "NaN")
  ) fails json.Error { .. }
}
