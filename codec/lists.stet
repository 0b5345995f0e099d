// A list in a program has at most this many items, but one in a proof has no limit. So a lemma, a
// spec function or a ProofOnly field has to state this one, if it gives its list or that list's
// size to ordinary code. It leaves out nothing that a program could have.
internal const max_list_size = Size.max_items()
