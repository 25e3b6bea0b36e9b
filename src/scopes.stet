// Works out which states a row's place may be in.
import ./contest { Scope }
import ./states
import ./tag { Basis }
import ./town { Town }

// A state that can't be read, or that contradicts another, is still stated. It allows no place.
pub fn scope_of(state_field: Text?, found: Town, heading: Scope) -> (Scope, Basis) {
  // No state is allowed but the one that the row states, or if it states none, the heading's.
  claim if state_field is some(text) {
    result.0 is :within(allowed) and every state in allowed { states.read(text) == state }
  }

  claim if found.stated_state is some(stated) {
    result.0 is :within(allowed) and every state in allowed { state == stated }
  }

  claim if found.has_unreadable_state { result.0 == :within([]) }
  claim if state_field is none and found.stated_state is none and not found.has_unreadable_state {
    if found.likely_state is some(likely) and heading.allows(likely) {
      result.0 == :within([likely])
    } else {
      result.0 == heading
    }
  }

  // A state that the row states is allowed, unless something contradicts it.
  claim if state_field is some(text)
      and states.read(text) is some(state)
      and not found.has_unreadable_state {
    if (found.stated_state else state) == state { result.0 == :within([state]) }
  }

  claim if state_field is none
      and found.stated_state is some(state)
      and not found.has_unreadable_state {
    if heading.allows(state) or not found.may_be_surname { result.0 == :within([state]) }
  }

  if found.has_unreadable_state { return (:within([]), :unreadable) }
  if state_field is some(text) {
    state = states.read(text) else return (:within([]), :unreadable)
    if found.stated_state is some(other) and other != state { return (:within([]), :conflicting) }
    return (:within([state]), :stated)
  }

  if found.stated_state is some(state) {
    // Under OAXACA, "San Pedro Hidalgo" is as likely a village there as a town in Hidalgo.
    is_contradicted = found.may_be_surname and heading is :within(above) and not above.has(state)
    return if is_contradicted { (:within([]), :conflicting) } else { (:within([state]), :stated) }
  }

  if found.likely_state is some(state) and heading.allows(state) {
    return (:within([state]), :stated)
  }

  match heading {
    :anywhere => (heading, :nothing)
    :within([]) => (heading, :unreadable_heading)
    :within(_) => (heading, :heading)
  }
}
