// Why the revised payments keep the rules, though the code works on a diary's numbered places.
part of revision

spec fn are_terms(terms: Terms, share: Share, tax: Amount, tables: Tables, places: [Text]) -> Bool {
  if share.place == home_place {
    return terms == Terms { share: share.amount, host_tax: 0, relief: :credit(0) }
  }

  terms.share == share.amount
    and places.get(share.place) is some(host)
    and terms.host_tax == tax
    and tables.jurisdictions.get(places[home_place]) is some(home_table)
    and terms.relief == (home_table.credits.get(host) else :credit(0))
}

proof fn terms_keep_sum(terms: [Terms], shares: [Share]) {
  require terms.size == shares.size, every at, share in shares { terms[at].share == share.amount }

  claim terms.sum(each => each.share.units) == shares.sum(share => share.amount.units)
}
