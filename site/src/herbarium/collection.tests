import ../tests/helpers/specimens { sheet_after }

fn ids(collection: Collection) -> List<Text> {
  collection.newest_first().map(specimen => specimen.id)
}

test "with 12 sheets kept and 13 more made, there are 24, and the oldest loose one has gone" {
  var collection = Collection()
  sheet = sheet_after(1)
  for k in 1..=25 {
    collection.add("{k}", Clock.now(), sheet)
    if k <= 12 {
      expect collection.has_room_to_keep()
      collection.keep(copy collection.loose[0])
    }
  }

  expect ids(collection).join(" ")
    == "25 24 23 22 21 20 19 18 17 16 15 14 12 11 10 9 8 7 6 5 4 3 2 1"
  expect not collection.has_room_to_keep()
}

type Step = make(count: u8, clock: u8) | keep(u8) | discard(u8)

test "a collection agrees with a plain list, whatever the clock says" (steps: List<Step>) {
  var collection = Collection(), model = List<(Text, Bool)>(), made = 0
  sheet = sheet_after(1)
  for step in steps {
    match step {
      :make(count, clock) => for _ in 0..count % 8 {
        made += 1
        collection.add("{made}", Clock.now() + 1ms * clock, sheet)
        model.insert(0, ("{made}", false))
        if model.count(row => not row.1) > 12 {
          model.remove(model.find_last_where(row => not row.1) else panic("no loose sheet"))
        }
      }
      :keep(k) => if k < model.size {
        collection.keep(collection.newest_first()[k])
        model[k].1 = true
      }
      :discard(k) => if k < model.size { collection.discard(model.remove(k).0) }
    }

    expect ids(collection).map(id => (id, collection.is_kept(id))) == model
  }
}
