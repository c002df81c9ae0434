import widgets/combobox
import ../../share/names
import ../../src/chart { Figure }
import ./dates

// Picks someone by typing. Names repeat in a family, so each comes with a birth and a place.
pub view PersonFinder(label: Str, figures: [Figure], on.pick: Figure) {
  var typed = ""
  live found = figures.filter(figure => {
    @typed.is_blank() or names.matches("{figure.name} {figure.place}", @typed)
  })

  <combobox.Combobox
    aria-label={label}
    placeholder={label}
    data-never-store=""
    mode={:auto_highlight}
    text={@typed}
    options={@found[..min(@found.size, 50)]}
    on.input={@typed = value}
    on.pick={
      @typed = ""
      on.pick(value)
    }
  >
    view row(figure) {
      <span>{figure.name}" "<small class="muted">{dates.caption(figure)}</small></span>
    }
  </combobox.Combobox>
}
