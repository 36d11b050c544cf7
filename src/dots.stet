// Draws the polls. This module sees only what was published, and none of the estimates.
import markup
import ./archive { Archive }
import ./axes { Plot }
import ./colors { Color }
import ./direction { isolated }
import ./drawing { long_date, px }
import ./polls { Poll }

// A dot's area follows its sample, within what's easy to see.
fn radius(poll: Poll) -> F64 { (F64(poll.sample).sqrt() / 14).clamp(1.5, 5) }

fn describe(poll: Poll, published: Archive) -> Text {
  pollster = isolated(published.pollster_name(poll.pollster))
  method = if poll.method.is_empty() {
    ""
  } else {
    ", {isolated(published.method_name(poll.method))}"
  }

  dates = "{long_date(poll.start)} to {long_date(poll.end)}"
  "{pollster}{method}, {dates}, sample {poll.sample.with_commas()}"
}

pub fn draw(shown: [Poll], published: Archive, colors: [Color], plot: Plot) -> Html {
  // Crowded dots are paler and smaller, so that the lines still stand out.
  room = 1 / F64(shown.size).sqrt()
  (opacity, scale) = ((6 * room).clamp(0.12, 0.55), (12 * room).clamp(0.8, 1.6))

  // A later dot covers an earlier one. The archive sorts polls of the same dates by a key that has
  // no accents, so they're sorted again to be drawn in the order in which the panel lists them.
  in_order = shown.sorted_by(it => (it.start, it.end, published.listing_key(it.pollster)))
  parties = published.parties.map(name => isolated(name))

  var dots = List<Html>()
  for poll in in_order {
    source = describe(poll, published)
    x = px(plot.x(poll.day()))
    for finding in poll.findings {
      y = px(plot.y(F64(finding.figure)))
      figure = "{parties[finding.party]} {finding.figure.text().without_trailing_zeros()}%"
      tip: Html = "<title>{figure}: {source}</title>"
      dots.push("""
        <circle cx="{x}" cy="{y}" r="{px(scale * radius(poll))}" fill="{colors[finding.party]}">{tip}</circle>\n
        """)
    }
  }

  "<g class='polls' fill-opacity='{px(opacity)}'>\n{dots}</g>\n"
}
