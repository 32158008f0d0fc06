import ../rules/ledger { Ledger }

// Says where all of the gold is, leaving out the places that have none.
pub view Account(ledger: Ledger) {
  parts = [
    (ledger.stored, "in halos"),
    (ledger.sealed, "with shut rivals"),
    (ledger.eaten, "eaten"),
    (ledger.charted, "charted"),
  ]
  terms = parts.filter(part => part.0 > 0).map(part => "{part.0} {part.1}")

  <p class="account"><b>"{parts.sum(part => part.0)} gold tiles"</b>" = {terms.join(" + ")}"</p>
}
