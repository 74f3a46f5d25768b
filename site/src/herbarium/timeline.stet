// The slider that sets the age, with a band of each plant's states along it.
import icons { Icon }
import ../garden { turns_a_second }
import ./collection { Specimen }
import ./inking { ink_of }
import ./replay
import ./words

pub view Timeline(specimens: [Specimen], last_age: Size, edit age: Size) {
  var is_playing = false

  task play {
    run while @is_playing

    start = if @age >= last_age { 0 } else { @age }
    var seconds = 0.0, last_frame = await Window.next_frame()
    loop {
      @age = replay.age_after(start, seconds, last_age)
      if @age == last_age { break }
      now = await Window.next_frame()

      // A hidden tab gets no frames, so the gap is limited.
      seconds += min(now - last_frame, 500.0) / 1000.0
      last_frame = now
    }

    @is_playing = false
  }

  fn slide_to(second: Int) {
    @is_playing = false
    @age = replay.age_at(second, last_age)
  }

  <button on.click={@is_playing = not @is_playing}>
    if @is_playing { <Icon name={icons.pause}/> "Stop" } else { <Icon name={icons.play}/> "Play" }
  </button>
  <div class="track">
    for specimen in specimens { <Band specimen={specimen} last_age={last_age}/> }
    <input
      type="range"
      aria-label="Age"
      aria-valuetext={words.seconds(@age)}
      min="0"
      max={replay.last_second(last_age)}
      value={replay.second_at(@age, last_age)}
      on.input={slide_to(value)}
    />
  </div>
}

view Band(specimen: Specimen, last_age: Size) {
  <svg
    class="band"
    viewBox="0 0 {replay.last_second(last_age) * turns_a_second} 1"
    preserveAspectRatio="none"
    role="group"
    aria-label="States of {words.name_of(specimen.sheet.value)}"
  >
    for spell in replay.spells_in(specimen.sheet.diary) {
      <rect x={spell.from} width={spell.to - spell.from} height="1" fill={ink_of(spell.state)}>
        <title>"{spell.state.title} from {words.seconds(spell.from)}"</title>
      </rect>
    }
  </svg>
}
