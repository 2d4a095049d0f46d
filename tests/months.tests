// The files of one sender, for the tests of memories.

import colmatch { Field, Matcher, Memory, Pair }
import ./helpers { column, columns }

fn wanted() -> List<Field> { columns(["name", "phone", "job_title"]) }

pub fn january() -> Matcher {
  var matcher = Matcher(
    [column("Kunde", ["Ann Lee"]), column("Ruf-Nr", ["+1 512 555 0100"]), column("Title", ["Ms"])],
    wanted(),
  )

  matcher.confirm(matcher.pair(["Kunde"], ["name"]))
  matcher.confirm(matcher.pair(["Ruf-Nr"], ["phone"]))
  matcher.reject(matcher.pair(["Title"], ["job_title"]))
  matcher
}

// A later file for January's target.
pub fn after(earlier: Matcher, source: [Field]) -> Matcher {
  Matcher(source, wanted(), memory: Memory(earlier.memory()))
}

pub fn respelled() -> List<Field> {
  [column("TITLE", ["Dr"]), column("ruf_nr", ["+44 20 7946 0000"]), column("kunde", ["Bo Berg"])]
}

// The memory of confirming each of some plain columns as the one in the same place.
pub fn confirmed_in_order(source: [Field], target: [Field]) -> Memory {
  var matcher = Matcher(source, target)
  for id in 0..source.size { matcher.confirm(Pair { source: id, target: id }) }
  Memory(matcher.memory())
}

// Returns the decisions that weren't recalled, each as "source > target (reason)".
pub fn listed(matcher: Matcher) -> List<Text> {
  matcher.unrecalled()
    .map(left => "{left.source.join(".")} > {left.target.join(".")} ({left.reason})")
}
