// The files of one sender, for the tests of memories.

import colmatch { Field, Matcher }
import ./helpers { column, columns }

fn wanted() -> List<Field> { columns(["name", "phone", "job_title"]) }

pub fn january() -> Matcher {
  var matcher = Matcher(
    [column("Kunde", ["Ann Lee"]), column("Ruf-Nr", ["+1 512 555 0100"]), column("Title", ["Ms"])],
    wanted(),
  )

  matcher.confirm(matcher.pair(["Kunde"], ["name"]))
  matcher.confirm(matcher.pair(["Ruf-Nr"], ["phone"]))
  matcher.reject(matcher.pair(["Title"], ["job_title"]))
  matcher
}
