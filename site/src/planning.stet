// The bulls and cows that the vet has listed, and the plan that follows from them.
import storage
import ./rules/pairs { Pairing, pair_up }
import ./rules/plan { Plan }
import ./rules/roster { Fault, Listing, Lists }
import ./saving { by_tab }
import ./session

live latest_lists = storage.slot("lists", Lists {})
live own_lists = storage.slot("tab-lists", Lists {}, area: :session)
live saved = by_tab(@latest_lists, @own_lists)

pub var lists: Lists = @saved.restore()

pub fn save(written: Lists) { @saved.save(written) }

pub fn set_lists(written: Lists) { @lists = written }

live listing: Listing? = match session.outcome {
  :accepted(accepted) => roster.read(accepted.herd, @lists)
  else => none
}

// The figures follow only the names, so a new limit, choice or ceiling doesn't redo them.
live listed_names: (List<Text>, List<Text>)? = match @listing {
  some(:sound(listed)) =>
    (listed.bulls.map(it => copy it.name), listed.cows.map(it => copy it.name))
  else => none
}

live pairing: Pairing? = if session.outcome is :accepted(accepted)
    and @listed_names is some((bulls, cows)) {
  pair_up(accepted.herd, bulls, cows)
} else {
  none
}

pub live current: Plan? = if @listing is some(:sound(listed))
    and @pairing is some(:figured(found)) {
  Plan(
    found,
    listed.ceiling,
    listed.bulls.map(bull => bull.limit),
    listed.cows.map(cow => cow.choice),
  )
} else {
  none
}

pub live faults: List<Fault> = match @listing {
  some(:faulty(found)) => found
  some(:sound(listed)) if @pairing is some(:too_large(found)) =>
    found.map(pair => listed.too_large(pair))
  else => []
}
