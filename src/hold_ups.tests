import ./bench { Bench }
import ./samples { piece, rough, tool }

type Ailment = alarm | ignores_orders | ignores_cuts | probe_fails | probe_gives_no_length
type Moments = Int where 20 <= it <= 60

test "a machine that gets nowhere is held up until it cuts again, whatever the cause" (
  ailment: Ailment,
  seconds: Moments,
) {
  var bench = Bench.new([tool(1, "flat", 100)], [piece("core", [rough("flat", 70)])])
  for second in 0..seconds {
    if ailment is :alarm or (ailment is :probe_fails and second % 4 == 3) {
      bench.mill.raise_alarm()
    }

    bench.mill.is_in_alarm = ailment is :alarm
    var status = bench.mill.status()
    if ailment is :probe_gives_no_length and edit status.order is some(order) {
      order.length_um = none
    }

    bench.now = Moment.from_seconds(second)
    decision = bench.step(status)
    is_ignored =
      ailment is :ignores_orders or (ailment is :ignores_cuts and decision is :send(:cut(_)))
    if not is_ignored { bench.deliver(decision) }
    expect bench.mill.tick() is none
  }

  expect bench.ledger.hold_ups.get("mill-1") is some(held) and held.since < Moment.from_seconds(10)
  bench.mill.is_in_alarm = false
  bench.run_for(20)
  expect bench.mill.tick() is not none and bench.ledger.hold_ups.is_empty()
}

test "a status that's taken in with no run going only ends a hold-up that it shows to be over" {
  is_ready = each(false, true)
  has_cut = each(false, true)
  (cause, is_over) = each<(Cause, Bool)>(
    (:failure("it closed the connection"), true),
    (:not_ready, is_ready),
    (:not_taken, has_cut),
    (:no_length, has_cut),
  )

  var bench = Bench.new([tool(1, "flat", 100)], [piece("core", [rough("flat", 70)])])
  bench.ledger.hold_up("mill-1", cause, Moment.epoch())
  if has_cut { bench.mill.cut_by_hand(1, 1, 40) }
  bench.mill.is_in_alarm = not is_ready
  bench.observe()
  expect bench.ledger.hold_ups.is_empty() == is_over
}

test "each cause is saved in the words that older ledgers have, and is read back from them" {
  (cause, words) = each<(Cause, Text)>(
    (:not_ready, "it isn't ready for orders"),
    (:not_taken, "it didn't take an order, and hasn't cut since"),
    (:no_length, "a length check gave no length, and it hasn't cut since"),
    (:cut_stands_still, "its cut is standing still"),
    (:check_stands_still, "its length check is standing still"),
    (:failure("it closed the connection"), "it closed the connection"),
  )

  held = HoldUp { cause, since: Moment.epoch() }
  saved = `{"problem":"WORDS","since":"1970-01-01T00:00:00.000Z"}`.replace("WORDS", words)
  expect json.encode(held) == saved and json.decode<HoldUp>(saved) == held
}

test "a failure's message is saved exactly, whatever it has in it" (message: Text) {
  saved = json.encode(HoldUp { cause: :failure(message), since: Moment.epoch() })
  expect saved.contains(json.quote(message)) and json.decode<HoldUp>(saved).cause.text() == message
}
