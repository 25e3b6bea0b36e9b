// Works out which states a row's place may be in.
import ./contest { Scope }
import ./states
import ./tag { Basis }
import ./town { StateAfter }

// A state that can't be read, or that contradicts another, is still stated. It allows no place.
pub fn scope_of(state_field: Text?, after_town: StateAfter, heading: Scope) -> (Scope, Basis) {
  // No state is allowed but the one that the row states, or if it states none, the heading's.
  claim if state_field is some(text) {
    result.0 is :within(allowed) and every state in allowed { states.read(text) == state }
  }

  claim if after_town is :stated(stated) | :stated_or_surname(stated) {
    result.0 is :within(allowed) and every state in allowed { state == stated }
  }

  claim if after_town is :unreadable { result.0 == :within([]) }
  claim if state_field is none and after_town is :nothing | :likely(_) {
    if after_town is :likely(likely) and heading.allows(likely) {
      result.0 == :within([likely])
    } else {
      result.0 == heading
    }
  }

  // A state that the row states is allowed, unless something contradicts it.
  claim if state_field is some(text)
      and states.read(text) is some(state)
      and after_town is not :unreadable {
    if (after_town.stated_state() else state) == state { result.0 == :within([state]) }
  }

  claim if state_field is none and after_town is :stated(state) | :stated_or_surname(state) {
    if heading.allows(state) or after_town is :stated(_) { result.0 == :within([state]) }
  }

  if state_field is some(text) and after_town is not :unreadable {
    state = states.read(text) else return (:within([]), :unreadable)
    is_contradicted = after_town.stated_state() is some(other) and other != state
    return if is_contradicted { (:within([]), :conflicting) } else { (:within([state]), :stated) }
  }

  match after_town {
    :unreadable => (:within([]), :unreadable)

    // Under OAXACA, "San Pedro Hidalgo" is as likely a village there as a town in Hidalgo.
    :stated_or_surname(state) if not heading.allows(state) => (:within([]), :conflicting)
    :stated(state) | :stated_or_surname(state) => (:within([state]), :stated)
    :likely(state) if heading.allows(state) => (:within([state]), :stated)
    :likely(_) | :nothing => (heading, basis_of(heading))
  }
}

fn basis_of(heading: Scope) -> Basis {
  match heading {
    :anywhere => :nothing
    :within([]) => :unreadable_heading
    :within(_) => :heading
  }
}
