// Proves that a visit gives away nothing of a member's profile that its viewer may not see. Nothing
// calls this code.
import error
import ./member { Profile }
import ./state { State }
import ./visits { VisitView }

type Outcome = shown(VisitView) | refused(error.Error)

fn look_up(state: State, viewer: Str, visit_id: Str) -> Outcome {
  :shown(visits.view_own(state, viewer, visit_id) catch refusal { return :refused(refusal) })
}

// Whatever visit someone looks up, they get the same reply or refusal if a member has other wishes.
// Unless they're in that member's circle, the same goes for another address and other notes.
pub fn hidden_profile_changes_no_visit(
  edit state: State,
  viewer: Str,
  visit_id: Str,
  member_id: Str,
  other: Profile,
) -> ProofOnly<Bool> fails nothing {
  claim result

  was = state.members.get(member_id) else return proof_only(true)
  has_same_door = (other.address, other.notes) == (was.profile.address, was.profile.notes)
  if other.name != was.profile.name { return proof_only(true) }
  if was.circle.has(viewer) and not has_same_door { return proof_only(true) }

  var member = copy was
  for person in was.profile.wishes.avoid { member.stop_avoiding(person) }

  // So `revise` can't refuse the other wishes as `still_avoided`, and leave them out of this proof.
  prove every id: Text { not member.profile.wishes.avoid.has(id) }

  // Those who were going have to learn of it if the new wishes call their visit off.
  member.revise(other) catch _ { return proof_only(true) }
  if member.next_visit != was.next_visit { return proof_only(true) }

  before = look_up(state, viewer, visit_id)
  state.members.put(member_id, member)
  after = look_up(state, viewer, visit_id)
  proof_only(identical(before, after))
}
