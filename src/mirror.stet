// An exchange with time running backward, so that a pass which finds the letters that are too early
// can also find those that are too late. The last letter comes first, and each reference is turned
// round.
import ./calendar { Day, first_day, last_day }
import ./narrowing { Node, refer_backward, referrers }
import ./span { Span }

pub fn mirrored(nodes: [Node]) -> List<Node> {
  proved require refer_backward(nodes)
  claim is_mirror(nodes, result)

  (later, last) = (referrers(nodes), nodes.size - 1)
  List.filled_by(nodes.size, at => Node {
    days: nodes[last - at].days.map(span => reflected_span(span)),
    earlier: later[last - at].map(after => Size(last - after)),
  })
}

// It's as far before the last of all days as this one is after the first, so it's a Day too.
pub fn reflected_day(day: Day) -> Day { last_day - (day - first_day) }

fn reflected_span(span: Span) -> Span {
  Span { first: reflected_day(span.last), last: reflected_day(span.first) }
}

pub spec fn is_mirror(nodes: [Node], mirror: [Node]) -> Bool {
  last = nodes.size - 1
  mirror.size == nodes.size
    and (every at in 0..nodes.size {
      mirror[at].days == nodes[last - at].days.map(span => reflected_span(span))
    })
    and (every at in 0..nodes.size {
      every before in nodes[at].earlier {
        before < at and any other in mirror[last - before].earlier { other == last - at }
      }
    })
    and every at in 0..nodes.size {
      every before in mirror[at].earlier {
        before < at and any other in nodes[last - before].earlier { other == last - at }
      }
    }
}

// A day for each letter, as the mirrored letters have them.
pub spec fn reflected_days(days: [Day]) -> List<Day> {
  claim result.size == days.size
  claim every at in 0..days.size {
    result[at] == last_day - (days[days.size - 1 - at] - first_day)
  }

  days.reversed().map(day => Day(last_day - (day - first_day)))
}
