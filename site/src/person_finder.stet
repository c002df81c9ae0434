import widgets/combobox
import ../../share/names { Search }
import ../../src/chart { Figure }
import ./dates
import ./second_name { SecondName }

// Picks someone by typing. Names repeat in a family, so each comes with a birth and a place.
pub view PersonFinder(label: Str, figures: [Figure], on.pick: Figure) {
  var typed = ""
  live search = Search.in_finder(@typed)
  live found =
    figures.filter(it => @search.finds(names.of_person(it.name, it.second_name, it.place)))

  <combobox.Combobox
    aria-label={label}
    placeholder={label}
    data-never-store=""
    mode={:auto_highlight}
    text={@typed}
    options={@found}
    on.input={@typed = value}
    on.pick={
      @typed = ""
      on.pick(value)
    }
  >
    view row(figure) {
      <span>
        {figure.name}" "<small class="muted">{dates.caption(figure)}</small>
        <SecondName name={figure.second_name}/>
      </span>
    }
  </combobox.Combobox>
}
