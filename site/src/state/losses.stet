// The saved parts that couldn't be read, until the DJ dismisses the notice. This is saved too,
// since the next change writes over what was lost, and then a reload would find nothing wrong.
import json { Json }
import storage

pub type Part = show | library | limits
pub Part is Json

live store = storage.slot("losses", List<Part>())

pub live parts = Part.all.filter(part => @store.value.has(part))

fn note(part: Part) {
  @store.change(it => if not it.has(part) { it.push(part) })
}

pub fn dismiss() {
  shown = copy @parts
  @store.change(it => it.retain(part => not shown.has(part)))
}

// Stands in front of a part's slot, and reports its saved value if that can't be read.
pub helper reported<T: Json + Copy + Owned>(part: Part, saved: storage.slot<T>) {
  pub live value = saved.value

  task report {
    run while saved.is_unreadable

    note(part)
  }

  pub fn change<R: Owned, E>(make_change: pure fn(edit T) -> R fails E) -> R fails E {
    // This tab may not have heard of the damage yet, and its save would hide it.
    if not saved.is_unreadable {
      saved.read_again()
      if saved.is_unreadable { note(part) }
    }

    saved.change(make_change)
  }
}
