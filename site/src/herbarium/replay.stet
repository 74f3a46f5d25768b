// Going over a life again. Ages are in turns.
import ../garden { turns_a_second }
import ../rules/diary { Diary, State }

// The slider goes by whole seconds, so its last stop may be a little past the end.
pub fn last_second(last_age: Size) -> Int { last_age.ceil_div(turns_a_second) }

pub fn second_at(age: Size, last_age: Size) -> Int {
  if age >= last_age { last_second(last_age) } else { age / turns_a_second }
}

pub fn age_at(second: Int, last_age: Size) -> Size {
  min(second.clamp(0, last_second(last_age)) * turns_a_second, last_age)
}

// How old a replay is when it has played for this long from `start`. A whole life takes 15 seconds.
pub fn age_after(start: Size, seconds: F64, last_age: Size) -> Size {
  (F64(start) + F64(last_age) * seconds / 15.0).to_int_clamped(0, last_age)
}

// The plant came into this state at the age `from`, and left it at `to`, or its diary ends there.
pub data Spell { state: State, key from: Size, to: Size }

pub fn spells_in(diary: Diary) -> List<Spell> {
  var spells = List<Spell>(), from: Size = 0
  for age, entry in diary.entries {
    if entry.state == diary.at(from).state { continue }
    spells.push(Spell { state: diary.at(from).state, from, to: age })
    from = age
  }

  spells.push(Spell { state: diary.at(from).state, from, to: diary.last_age() })
  spells
}

expect [0, 180, 185, 1861, 1862].map(age => second_at(age, 1862)) == [0, 30, 30, 310, 311]
expect [0, 30, 310, 311].map(second => Int(age_at(second, 1862))) == [0, 180, 1860, 1862]
expect [0.0, 7.5, 15.0, 99.0].map(time => Int(age_after(0, time, 1862))) == [0, 931, 1862, 1862]
