// A sheet that's laid out to be studied.
import extra/zoomable/zoom { Zoom }
import ../rules/diary { State }
import ./collection { Specimen }
import ./inking { ink_of }
import ./plate { Plate }
import ./timeline { Timeline }
import ./words

pub view Study(specimen: Specimen) {
  var magnifier = Zoom()
  live bounds = inking.bounds_of([specimen.sheet])
  var age = specimen.sheet.diary.last_age()

  <div class="study">
    <div class="sheets">
      <article class="paper" aria-label={words.name_of(specimen.sheet.value)}>
        <Plate specimen={specimen} age={@age} bounds={@bounds} magnifier={edit @magnifier}/>
        <div class="caption">
          <Label specimen={specimen} age={@age}/>
          <Key/>
        </div>
      </article>
    </div>
    <Timeline specimen={specimen} last_age={specimen.sheet.diary.last_age()} age={edit @age}/>
  </div>
}

view Label(specimen: Specimen, age: Size) {
  sheet = specimen.sheet.value
  figures = sheet.figures_at(age)

  <div class="label">
    <h3>{sheet.species.title}</h3>
    <p class="ending">{words.ending(sheet)}</p>
    <p class="age">"Age {words.seconds(figures.age)}"</p>
    <p class="sugar">
      <span>"{figures.sugar.earned.with_commas()} sugar earned "</span>
      <span>"= {figures.sugar.stored.with_commas()} stored "</span>
      <span>"+ {figures.sugar.in_roots.with_commas()} in roots"</span>
    </p>
    <p class="extent">
      <span>"{words.meters(figures.length)} long "</span>
      <span>"{words.centimeters(figures.depth)} deep "</span>
      <span>"{words.centimeters(figures.spread)} across"</span>
    </p>
  </div>
}

view Key() {
  <ul class="key" aria-label="Key to the inks">
    for state in State.all {
      <li><i style.background-color={ink_of(state)}></i>{state.title}</li>
    }
  </ul>
}
