import ../rules/account { Account }

// Says where all of the gold is, leaving out the places that have none.
pub view AccountLine(account: Account) {
  parts = [
    (account.in_halos, "in halos"),
    (account.with_shut_rivals, "with shut rivals"),
    (account.eaten, "eaten"),
    (account.charted, "charted"),
  ]
  terms = parts.filter(part => part.0 > 0).map(part => "{part.0} {part.1}")

  <p class="account"><b>"{parts.sum(part => part.0)} gold tiles"</b>" = {terms.join(" + ")}"</p>
}
