// Pins and listings take memory while they're worked out, so a crowd of them waits in line. Each
// kind has a queue, so that analysts don't hold up other readers. Reports and withdrawals skip
// them.
import server/slots
import ./capacity { Capacity }
import ./protocol { Request }
import ./rejection { Rejection }

table queue_of(request: Request) -> Str? {
  :pin(_)               => "pins"
  :list_published(_, _) => "published listings"
  :list_scenario(_, _)  => "scenario listings"
  else                  => none
}

pub fn run_in_turn<E>(request: Request, capacity: Capacity, respond: fn() -> Text fails E) -> Text {
  queue = queue_of(request) else return respond()
  slots.run_when_free(queue, () => capacity.turns, forever, respond) else fail Rejection.try_later
}
