import random
import ./bench { interrupted_bench }

fn unfinished_work(printed: Str) -> Text {
  printed.split_text("\n\n").first_where(part => part.starts_with("Unfinished work"))
    else panic("it's always printed")
}

test "the unfinished work is what the report lists after the night" (seed: u64) {
  var rng = random.new(seed)
  var bench = interrupted_bench(edit rng)
  evening = text(bench.shop, bench.ledger, none, Zone.new_utc())
  _ = bench.run_until_idle()
  morning = report.text(bench.shop, bench.ledger, Zone.new_utc())
  expect unfinished_work(evening) == unfinished_work(morning)
}
