// Proves that an appraisal tells a member nothing of other people's deals. Nothing calls this.
part of plan

// An appraisal and its refusals are worked out from the plan and what's `Known`, and nothing else.
pub fn hidden_deal_changes_no_appraisal(
  edit state: State,
  member: Str,
  name: Str,
  hidden_id: Str,
  hidden: Deal,
) -> ProofOnly<Bool> fails nothing {
  claim result

  if hidden.payer == member or hidden.payee == member or state.deals.has(hidden_id) {
    return proof_only(true)
  }

  before = Known(state, member, name)
  ids_before = state.deal_ids_of(member)
  state.deals.put(hidden_id, hidden)
  ids_after = state.deal_ids_of(member)
  prove every id: Text { ids_before.has(id) == ids_after.has(id) }
  proof same_members_sorted(ids_before, ids_after, (a, b) => a < b)
  after = Known(state, member, name)
  proof_only(identical(before, after))
}
