// Proves that asking about a deal tells a member nothing of other people's. Nothing calls this.
part of deals

// Each route that names or makes one deal, with its inputs.
pub type Question = show | offer(terms: Terms, payer_id: Text?) | accept | drop

type Answer = granted(DealView) | refused(error.Error)

fn answer(state: State, member: Str, question: Question, id: Str) -> Answer {
  deal = match question {
    :show => access.own_deal(state, member, id)
    :offer(terms, payer_id) => new_offer(state, member, terms, payer_id)
    :accept => accepted_offer(state, member, id)
    :drop => open_offer(state, member, id)
  } catch refusal {
    return :refused(refusal)
  }

  :granted(view(state, id, deal))
}

// Adding a deal or an offer between two other people makes no difference to any answer. Read
// backward, nor does removing one, and a change is a removal and then an addition.
pub fn hidden_deal_changes_no_answer(
  edit state: State,
  member: Str,
  question: Question,
  asked_id: Str,
  hidden_id: Str,
  hidden: Deal,
) -> ProofOnly<Bool> fails nothing {
  claim result

  if hidden.payer == member or hidden.payee == member or state.deals.has(hidden_id) {
    return proof_only(true)
  }

  before = answer(state, member, question, asked_id)
  state.deals.put(hidden_id, hidden)
  prove state.deal_count(member) == (old state).deal_count(member)
  prove every key: deal.PairAndPromise {
    if key.0 == member or key.1 == member {
      state.deals.rows_with(it => it.running_for, key).size()
        == (old state).deals.rows_with(it => it.running_for, key).size()
    }
  }

  after = answer(state, member, question, asked_id)
  proof_only(identical(before, after))
}
