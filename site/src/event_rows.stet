// The rows of a score's card, which are the events behind it.
import fields
import ./explaining
import ./rules/calendar { Day }
import ./rules/ledger { Line }
import ./rules/measures { Measure }
import ./rules/scoring { Outcome }
import ./rules/study { Study }

pub data Row {
  id: Int,
  day: Day,
  event: Text,
  shipping: Text?,
  working: Text,
  rebuilds: Int,
  labor: Int,
  download: Int,
  waiting: Int,
  points: F64,
}

pub Row is fields.Fields

// `only` is the cost whose working is shown.
pub fn rows(outcome: Outcome, only: Measure?, given: Study) -> List<Row> {
  claim result.size == outcome.lines.size
  claim every i, line in outcome.lines { result[i].stands_for(line) }

  outcome.lines.map(line => row_for(line, outcome.lines, only, given))
}

spec fn Row.stands_for(self, line: Line) -> Bool {
  @id == line.event.id
    and @day == line.event.day
    and @rebuilds == line.amount(:rebuilds)
    and @labor == line.amount(:labor)
    and @download == line.amount(:download)
    and @waiting == line.amount(:waiting)
}

fn row_for(line: Line, lines: [Line], only: Measure?, given: Study) -> Row {
  Row {
    id: line.event.id,
    day: line.event.day,
    event: explaining.event_name(line.event, given.scenario),
    shipping: explaining.shipping_note(line, lines, given.scenario),
    working: only.map(measure => explaining.working(line, measure)) else "",
    rebuilds: line.amount(:rebuilds),
    labor: line.amount(:labor),
    download: line.amount(:download),
    waiting: line.amount(:waiting),
    points: given.points_of(line),
  }
}
