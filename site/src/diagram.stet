// Draws a family, for visitors and for the team.
import extra/zoomable { Zoom, Zoomable }
import ../../src/chart { Chart, Descent, Figure }
import ../../src/family { PersonId, Record }
import ./dates
import ./drawing { Drawing }
import ./kinship
import ./placement { Spot, card_height, card_width }

// What only the team's diagram points out.
pub data Marks { hidden: Set<PersonId> = Set(), disputed: List<Record> = [] }

fn Marks.disputes(self, descent: Descent) -> Bool {
  @disputed.has(:link(descent.parent, descent.child))
}

// `children` has any further entries for the legend.
pub view Diagram(
  chart: Chart,
  selected: PersonId?,
  marks: Marks = Marks {},
  on.select: PersonId,
  children: view(),
) {
  var is_close = false
  live chosen = chart.figures.first_where(figure => figure.id == selected)?.id

  <div class="sheet">
    <div class="diagram">
      if @is_close and @chosen is some(id) {
        <Picture
          key={id}
          chart={kinship.close_family(chart, id)}
          selected={id}
          marks={marks}
          on.select={on.select(value)}
        />
      } else {
        <Picture chart={chart} selected={selected} marks={marks} on.select={on.select(value)}/>
      }
    </div>
    <div class="legend">
      <span>
        <span class="inferred">"Years in italics"</span>" are worked out from other records"
      </span>
      children()
      if @chosen is not none {
        <label>
          <input type="checkbox" role="switch" checked={edit @is_close}/>"Close family only"
        </label>
      }
    </div>
  </div>
}

view Picture(chart: Chart, selected: PersonId?, marks: Marks, on.select: PersonId) {
  live picture = Drawing(chart)
  live focus = selected.map(id => @picture.spots.get(id)) else none

  // Lines share their first stretch, so those that stand out are drawn on top.
  live lines =
    @picture.lines.sorted_by(line => (marks.disputes(line.descent), line.touches(selected)))
  var zoom = Zoom()

  task follow_selection {
    restart on @focus

    @zoom = @picture.zoom_to(@focus, Window.size(), @zoom.scale)
  }

  <Zoomable label="Family diagram" zoom={edit @zoom} most={@picture.closest_scale()} fills={true}>
    <svg viewBox="0 0 {@picture.width} {@picture.height}" role="group" aria-label="People">
      for line in @lines key "{line.descent.parent} {line.descent.child}" {
        <path
          d={line.path}
          class.traced={line.touches(selected)}
          class.disputed={marks.disputes(line.descent)}
        >
          <title>{line.label}</title>
        </path>
      }
      for figure in chart.figures {
        spot = @picture.spots.get(figure.id) else continue
        <Card
          figure={figure}
          spot={spot}
          marks={marks}
          is_selected={selected == figure.id}
          on.select={on.select(figure.id)}
        />
      }
    </svg>
  </Zoomable>
}

view Card(figure: Figure, spot: Spot, marks: Marks, is_selected: Bool, on.select) {
  live names = drawing.name_lines(figure.name)

  <g
    class="person"
    class.withheld={marks.hidden.has(figure.id)}
    class.disputed={marks.disputed.has(:birth(figure.id)) or marks.disputed.has(:death(figure.id))}
    transform="translate({spot.x} {spot.y})"
    role="button"
    tabindex="0"
    aria-label="Select {figure.name}"
    aria-pressed={is_selected}
    on.click={on.select()}
    on.keydown.enter={on.select()}
    on.keydown.space={on.select()}
  >
    <rect x={-card_width / 2} width={card_width} height={card_height} rx="10"/>
    <text class="name" class.long={@names.0.char_count() > 13} y="21">{@names.0}</text>
    <text class="name" class.long={@names.1.char_count() > 13} y="38">{@names.1}</text>
    <text class="years" class.inferred={figure.is_inferred} y="58">
      "b. {dates.span(figure.born)}"
    </text>
    if figure.is_dead { <text class="years" y="75">"d. {dates.death(figure)}"</text> }
  </g>
}
