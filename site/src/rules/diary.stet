// What a plant had at each age, so that its life can be gone over again.
import bytes { Bytes }
import ./supplies { Supply }

// What a living plant is going through.
pub table State | title: Str {
  sprouting     | "Sprouting"
  water         | "Short of water"
  nitrogen      | "Short of nitrogen"
  phosphorus    | "Short of phosphorus"
  gone_to_seed  | "Gone to seed"
}

pub table short_of(supply: Supply) -> State {
  :water      => :water
  :nitrogen   => :nitrogen
  :phosphorus => :phosphorus
}

// Sugar is shown in drops, and one drop pays for one segment of root.
pub data Accounts { earned: Int, stored: Int, in_roots: Int }

pub spec fn Accounts.add_up(self) -> Bool { @stored >= 0 and @earned == @stored + @in_roots }

// How a turn left the plant. Segments are only ever added, so it had the first `sugar.in_roots`.
pub data Entry { state: State, sugar: Accounts }

pub const sowing = Entry {
  state: :sprouting,
  sugar: Accounts { earned: 0, stored: 0, in_roots: 0 },
}

// There's an entry for each age, in turns.
pub type Diary { pub readonly entries: List<Entry> }
  claim @entries.size > 0 and @entries[0] == sowing
  // At every age, sugar earned equals sugar stored plus the cost of the roots.
  claim every entry in @entries {
    entry.sugar.earned == entry.sugar.stored + entry.sugar.in_roots
      and entry.sugar.stored >= 0
      and 0 <= entry.sugar.in_roots <= @entries[@entries.size - 1].sugar.in_roots
  }
  claim every age in 1..@entries.size {
    @entries[age - 1].sugar.in_roots <= @entries[age].sugar.in_roots
  }

pub Diary is Bytes

pub fn Diary.new() -> Diary { Diary { entries: [sowing] } }

pub fn Diary.last_age(self) -> Size { @entries.size - 1 }

// Past its end, a life holds as it ended.
pub fn Diary.at(self, age: Size) -> Entry { @entries[min(age, @last_age())] }

pub fn Diary.latest(self) -> Entry { @entries[@last_age()] }

pub fn Diary.add(edit self, entry: Entry) {
  proved require entry.sugar.add_up() and entry.sugar.in_roots >= @latest().sugar.in_roots
  claim @entries == old @entries + [entry]

  @entries.push(entry)
}
