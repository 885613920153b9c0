// keeper: keeps milling machines cutting overnight. README.md describes the commands.
import io
import ./plan

fn main() -> u8 {
  _ = plan.load() catch e { return io.report(2, "keeper: {e}") }
  0
}
