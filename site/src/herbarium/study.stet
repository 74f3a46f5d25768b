// A sheet that's laid out to be studied, or two side by side.
import extra/zoomable/zoom { Zoom }
import ../rules/diary { State }
import ./collection { Specimen }
import ./inking { ink_of }
import ./plate { Plate }
import ./timeline { Timeline }
import ./words

// The plates are the same size, and share their bounds and zoom, so they're at one scale.
pub view Study(specimens: [Specimen]) {
  live last_age = specimens.map(specimen => specimen.sheet.diary.last_age()).max() else 0
  live bounds = inking.bounds_of(specimens.map(specimen => specimen.sheet))
  var age = @last_age
  var magnifier = Zoom()

  is_alone = specimens.size == 1

  <div class="study" class.alone={is_alone}>
    <div class="sheets">
      for specimen in specimens {
        <article class="paper" aria-label={words.name_of(specimen.sheet.value)}>
          <Plate specimen={specimen} age={@age} bounds={@bounds} magnifier={edit @magnifier}/>
          <div class="caption">
            <Label specimen={specimen} age={@age}/>
            if is_alone { <Key/> }
          </div>
        </article>
      }
    </div>
    <div class="timeline paper">
      if not is_alone { <Key/> }
      <Timeline specimens={specimens} last_age={@last_age} age={edit @age}/>
    </div>
  </div>
}

view Label(specimen: Specimen, age: Size) {
  sheet = specimen.sheet.value
  figures = sheet.figures_at(age)

  <div class="label">
    <h3>{sheet.species.title}</h3>
    <p class="ending">{words.ending(sheet)}</p>
    <p class="age">"Age {words.seconds(figures.age)}"</p>
    <p class="sugar">
      <span>"{figures.sugar.earned.with_commas()} sugar earned "</span>
      <span>"= {figures.sugar.stored.with_commas()} stored "</span>
      <span>"+ {figures.sugar.in_roots.with_commas()} in roots"</span>
    </p>
    <p class="extent">
      <span>"{words.meters(figures.length)} long "</span>
      <span>"{words.centimeters(figures.depth)} deep "</span>
      <span>"{words.centimeters(figures.spread)} across"</span>
    </p>
  </div>
}

view Key() {
  <ul class="key" aria-label="Key to the inks">
    for state in State.all {
      <li><i style.background-color={ink_of(state)}></i>{state.title}</li>
    }
  </ul>
}
